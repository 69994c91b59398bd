.logbook { width: min(36rem, 100vw - 1rem); max-width: none; border-color: #1a2a4e; background: #081128 }

header { display: flex; justify-content: space-between; align-items: center }
h2 { margin: 0; font-family: var(--font-heading); font-size: 1.6rem; font-style: italic }
p { margin: 0 0 0.75rem; color: var(--mist) }

/* The table's own gray would clash with the sea. */
.logbook :global(:is(div, table, thead, tbody, tr, th, td)) { background: none; border-color: #1a2a4e }
.logbook :global(:is(th, td)) { padding-inline: 0.25rem }

a { font-weight: 600 }
small { display: block; color: var(--mist) }
.record { color: var(--gold) }
.reason { margin-top: 0.2rem; text-align: end; white-space: normal }
.offers { display: flex; gap: 0.4rem; justify-content: end }

@variant narrow {
  .opener { padding-inline: 0.4rem }
  .logbook { padding: 0.75rem }
}

@variant no-room-for-two-offers {
  .offers { flex-direction: column; margin-block: 0.4rem }
}
