main {
  position: relative;
  height: 100dvh;
  display: flex;
  flex-direction: column;
  background: var(--abyss);
}

.sea { position: relative; flex: 1; min-height: 12rem }
/* At the bottom, a toast would cover the keys. */
main:has(.sea) :global(.toasts) { --toasts-inset: 4.5rem 1rem auto auto }

#readings { position: relative }

header {
  position: relative;
  display: flex;
  flex-wrap: wrap;
  gap: 0.25rem 1.5rem;
  align-items: center;
  padding: 0.75rem 1.25rem 1.5rem;
  background: linear-gradient(#040814c0, transparent);
}

hgroup { flex: 1 }
.buttons { display: flex }
h1 { margin: 0; font-size: 1.6rem; font-style: italic; white-space: nowrap }
h1 span { color: var(--fin) }
hgroup p { margin: 0; color: var(--mist); font-size: 0.8rem }

/* The header goes above the canvas. */
@variant narrow {
  .sea { display: grid; grid-template: auto minmax(0, 1fr) / minmax(0, 1fr) }
  .sea :global(canvas) { grid-area: 2 / 1 / 3 / 2 }
  header { flex-wrap: nowrap; gap: 0.25rem; padding: 0.35rem 0.25rem 0.35rem 0.6rem }
  h1 { font-size: 1rem; white-space: normal }
}

/* In a race it does here too, or the rival's strip would hide the octopus. */
@variant tablet {
  .racing { display: grid; grid-template: auto minmax(0, 1fr) / minmax(0, 1fr) }
  .racing :global(canvas) { grid-area: 2 / 1 / 3 / 2 }
  .racing header { padding-block: 0.35rem }
}

/* The title has one line, above the gauges, and both are as high as a button. */
@variant short-or-slim-phone {
  header { display: grid; grid-template-columns: minmax(0, 1fr) auto; gap: 0; padding-block: 0 }
  hgroup { display: flex; gap: 0.5rem; align-items: baseline; white-space: nowrap }
  h1 { font-size: 0.9rem; line-height: 1.25; white-space: nowrap }
  hgroup p { font-size: 0.75rem; line-height: 1.25 }
  .buttons { grid-area: 1 / 2 / 3 / 3 }
}
