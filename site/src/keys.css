.half { display: grid; gap: var(--key-gap); align-content: start }
.fin-left { justify-items: end }
.fin-right { justify-items: start }

p {
  margin: 0 0.2rem;
  color: var(--fin);
  font-size: 0.7rem;
  letter-spacing: 0.14em;
  text-transform: uppercase;
}

.keys { display: flex; gap: var(--key-gap) }

button {
  width: var(--key-width);
  height: var(--key-height);
  min-width: 0;
  min-height: 0;
  padding: 0;
  border: 1px solid color-mix(in srgb, var(--fin) 40%, transparent);
  border-radius: 8px;
  background: color-mix(in srgb, var(--fin) 14%, transparent);
  color: var(--fin);
  font-weight: 700;
  text-align: center;
  text-transform: uppercase;
  touch-action: manipulation;
  user-select: none;
  transition: opacity 0.15s, background 0.1s, box-shadow 0.1s;
}

.dead-end { opacity: 0.4 }

.flapping, button:active {
  opacity: 1;
  background: var(--fin);
  color: var(--abyss);
  box-shadow: 0 0 18px var(--fin);
}

select { width: auto; background-color: #0b1630 }
