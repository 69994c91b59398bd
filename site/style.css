@import "stet/look";

@palette { color: #5ee6e0; gray: cool }

:root {
  --abyss: #040814;
  --font-heading: "Iowan Old Style", Palatino, Georgia, serif;
  --radius: 10px;
}

body { background: var(--abyss) }
