main {
  height: 100dvh;
  display: grid;
  grid-template: minmax(0, 1fr) auto / minmax(0, 1fr);
  background: var(--abyss);
}

.sea { position: relative }
