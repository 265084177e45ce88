:global(dialog.book) { display: flex; flex-direction: column; gap: 0; width: min(58rem, 100vw - 1rem); max-width: none; max-height: calc(100dvh - 1rem); padding: 0; overflow: hidden }
header { display: flex; justify-content: space-between; align-items: start; gap: 0.5rem; margin: 0; padding: 0.9rem 0.75rem 0.6rem 1rem }
header button { flex: none; width: 2.75rem; height: 2.75rem }
h2 { margin: 0; font-size: 1.3rem }
h2 small { display: block; color: var(--gold); font-family: var(--font-sans); font-size: 0.9rem }

.pages { display: grid; gap: 0.6rem; margin: 0; padding: 0 0.6rem 0.6rem; overflow-y: auto; outline: none }
.pages > p { margin: 0 }
ol { display: grid; grid-template-columns: repeat(auto-fill, minmax(min(22rem, 100%), 1fr)); gap: 0.6rem; margin: 0; padding: 0; list-style: none }

.entry { display: grid; grid-template-rows: 1fr auto; gap: 0.6rem; margin: 0; padding: 0.6rem; border-radius: 0.75rem; background: #ffffff0f }
.flown { display: flex; align-items: center; gap: 0.25rem; color: var(--good); font-weight: 700 }

.actions { display: flex; flex-wrap: wrap; gap: 0.4rem }
.actions button { flex: 1 1 auto; min-height: 2.75rem; padding-inline: 0.6rem }
.star[aria-pressed="true"] { color: var(--gold) }
.star[aria-pressed="true"] :global(svg) { fill: currentColor }
label { font-size: 0.85rem }
input { width: 100%; user-select: text; -webkit-user-select: text }
