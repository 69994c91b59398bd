form { display: flex; flex-flow: row; gap: 0.5rem; align-items: stretch; max-width: none }
button { height: auto; align-self: stretch }

.field { position: relative; flex: 1; min-width: 0; container-type: inline-size }

input, .letters {
  font: 700 min(1.5rem, 8cqi) / 1 ui-monospace, Menlo, Consolas, monospace;
  font-variant-ligatures: none;
  letter-spacing: 0.1em;
  text-transform: uppercase;
}

input {
  width: 100%;
  height: var(--field-height);
  padding: 0;
  text-align: center;
  color: transparent;
  caret-color: white;
  background: #0b1630;
}

input::placeholder { color: #8497bb; font-weight: 400; text-transform: none; letter-spacing: 0 }
input::selection { color: transparent; background: #33487a }

.letters {
  position: absolute;
  inset: 0;
  display: flex;
  align-items: center;
  justify-content: center;
  pointer-events: none;
}

@media (prefers-reduced-motion: no-preference) {
  .refused { animation: shake 0.3s }
}

@keyframes shake {
  25% { translate: -6px }
  75% { translate: 6px }
}
