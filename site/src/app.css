main {
  height: 100dvh;
  display: grid;
  grid-template: minmax(0, 1fr) auto / minmax(0, 1fr);
  background: var(--abyss);
}

.sea { position: relative }
.helm { padding: 0.9rem 1.25rem; border-top: 1px solid #1a2a4e }
