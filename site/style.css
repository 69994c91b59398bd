@import "stet/look";

@palette { color: #5ee6e0; gray: cool }

:root {
  --abyss: #040814;
  --coral: rgb(255 138 150);
  --aqua: rgb(94 230 224);
  --gold: rgb(255 216 120);
  --pale: rgb(214 222 255);
  --font-heading: "Iowan Old Style", Palatino, Georgia, serif;
  --radius: 10px;
}

body { background: var(--abyss) }

.fin-left { --fin: var(--coral) }
.fin-right { --fin: var(--aqua) }
