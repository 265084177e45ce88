.summary { display: flow-root }
h3 { margin: 0; font-size: 1.05rem }
.summary :global(p) { margin: 0.25rem 0 0; font-size: 0.9rem }
