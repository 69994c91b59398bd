div { display: grid; grid-template-columns: 1fr 1fr; gap: 0.5rem }
.whole-row { grid-column: 1 / 3 }
