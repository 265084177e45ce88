h3 { margin: 0 0 0.3rem; font-size: 1.05rem }
p, ol { margin: 0; color: var(--soft); font-size: 0.85rem }
ol { padding-left: 2em }
b { color: var(--cream) }
