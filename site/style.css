@import "stet/look";

/* Tailwind is here only for @custom-variant, which names the sizes of window. The classes that it
   would make from words in the page's strings aren't wanted, and the look has its own sr-only. */
@import "tailwindcss/utilities" layer(utilities);
@import "./window_sizes.css";
@source not inline("italic ring sr-only");

@palette { color: #5ee6e0; gray: cool }

:root {
  --abyss: #040814;
  --coral: rgb(255 138 150);
  --aqua: rgb(94 230 224);
  --gold: rgb(255 216 120);
  --pale: rgb(214 222 255);
  --mist: #b9c8e6; /* Labels and quieter text. */

  /* What marks a catch. The rival's parts make it pale, like the ghost, so gold is the player's. */
  --catch: var(--gold);

  --font-heading: "Iowan Old Style", Palatino, Georgia, serif;
  --radius: 10px;
}

body { background: var(--abyss) }

.fin-left { --fin: var(--coral) }
.fin-right { --fin: var(--aqua) }
