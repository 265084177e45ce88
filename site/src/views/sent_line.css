h2, h3 { margin: 0 }
h3 { font-size: 1.05rem }
p { margin: 0.25rem 0 0; font-size: 0.9rem }
.actions { display: grid; grid-template-columns: 1fr 1fr; gap: 0.5rem }
.actions button { min-height: 2.75rem }
