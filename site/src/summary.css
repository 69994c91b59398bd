.summary {
  display: grid;
  grid-template-rows: 100dvh;
  grid-template-columns: minmax(0, calc(100dvh * 11 / 13)) minmax(21rem, 28rem);
  justify-content: center;
}

.picture { height: 100dvh; border-radius: 0; background: var(--abyss) }

section { display: flex; flex-direction: column; gap: 1.25rem; padding: 2rem; overflow-y: auto }

header { display: flex; justify-content: space-between; align-items: center }
h1 { margin: 0; font-size: 2rem; font-style: italic; outline: none }

dl { display: flex; justify-content: space-between; gap: 0.75rem; margin: 0 }
dt { color: var(--mist); font-size: 0.7rem; letter-spacing: 0.1em; text-transform: uppercase }
dd { margin: 0; color: var(--fin, white); font-size: 1.9rem }

p { margin: 0; color: var(--mist) }

ol { margin: 0; padding-left: 2rem }
li { margin: 0; padding: 0.3rem 0; border-bottom: 1px solid #14213f }
li::marker { color: #8497bb }
li small { float: right; color: var(--catch) }
.word { letter-spacing: 0.08em }

h2 { display: flex; gap: 0.5rem; align-items: center; margin: 0; color: var(--pale) }

.outcome {
  display: grid;
  gap: 0.25rem;
  padding: 0.75rem 1rem;
  border: 1px solid #d6deff40;
  border-radius: 14px;
  background: #d6deff12;
}

.outcome h2 { font-size: 1.5rem; font-style: italic }
.outcome p { font-size: 0.8rem }
.won { border-color: #ffd87866; background: #ffd87814 }
.won h2 { color: var(--gold) }

/* The rival's words are as pale as its ribbon, so that they aren't taken for the player's. */
.rival-words { --coral: var(--pale); --aqua: #9ea9d6; --catch: #9ea9d6 }

@variant no-room-beside-picture {
  .summary { display: block; overflow-y: auto }
  .picture { height: min(70dvh, 100vw * 13 / 11) }
  section { padding: 1.25rem }
}

/* The dive is uncovered from the top down, as it was swum. */
@media (prefers-reduced-motion: no-preference) {
  .picture {
    mask: linear-gradient(black 45%, transparent 55%) 0 0 / 100% 230% no-repeat;
    animation: uncover 2.5s ease-out;
  }
}

@keyframes uncover {
  from { mask-position: 0 100% }
}
