aside {
  position: absolute;
  z-index: 1;
  inset: 5.5rem auto auto 1.25rem;
  display: grid;
  gap: 0.75rem;
  width: 17rem;
  padding: 1rem;
  border: 1px solid #ffffff1c;
  border-radius: 14px;
  background: #050b1cd0;
}

p { margin: 0; color: #d5e0f5 }
small { color: var(--mist) }
.in-brief { display: none }

.examples { display: grid; gap: 0.35rem }

button {
  display: flex;
  justify-content: space-between;
  align-items: center;
  padding: 0.45rem 0.7rem;
  border-radius: 8px;
  background: #ffffff12;
}

button:hover { background: #ffffff26 }
button span { letter-spacing: 0.1em }

/* Where it would cover the octopus, the lesson goes under the canvas. */
@variant no-room-for-cards {
  aside { position: static; width: auto; gap: 0.4rem; padding: 0.5rem 8px; border: 0 }
  p { font-size: 0.8rem; text-align: center }
  .examples { grid-template-columns: repeat(3, 1fr) }
  button { flex-direction: column; gap: 0; padding: 0.2rem }
}

@variant sideways-phone {
  aside { top: 3.75rem; width: 14rem; gap: 0.3rem; padding: 0.5rem; font-size: 0.75rem }
  button { min-height: 0; padding-block: 0.1rem }
  .wide-only { display: none }
}

/* There's room for only two lines of it. */
@variant very-short-or-slim-phone {
  aside { gap: 3px; padding-block: 3px; line-height: 1.15 }
  p { font-size: 0.75rem }
  button { min-height: 0; padding: 2px; font-size: 0.8rem; line-height: inherit }
  small { font-size: 0.7rem }
  .in-full { display: none }
  .in-brief { display: block }
}
