h2 { margin: 0 }
.actions { display: grid; grid-template-columns: 1fr 1fr; gap: 0.5rem }
.actions button { min-height: 2.75rem }
