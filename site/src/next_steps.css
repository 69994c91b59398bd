div { display: grid; grid-template-columns: 1fr 1fr; gap: 0.5rem }
.resume { grid-column: 1 / 3 }
