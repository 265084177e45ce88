.menu {
  position: fixed; top: 1.5rem; left: 1.5rem; display: grid; gap: 0.9rem; overflow-y: auto;
  width: 27rem; max-height: calc(100dvh - 3rem); padding: 1.75rem; background: #131e1aeb;
}
h1 { margin: 0; font-size: 2.6rem; line-height: 1.05 }
h1 em, p b { color: var(--gold) }
h2 { display: flex; justify-content: space-between; align-items: baseline; margin: 0.3rem 0 0; font-size: 1.15rem }
h2 small { font-family: var(--font-sans); font-size: 0.8rem; font-weight: 400 }
p { margin: 0; font-size: 0.95rem }
small { color: var(--soft) }
ul { display: grid; gap: 0.6rem; margin: 0; padding: 0; list-style: none }
li { display: flex; align-items: center; gap: 0.75rem; margin: 0 }
li div { display: grid; line-height: 1.35 }

.woods { display: grid; grid-template-columns: repeat(3, 1fr); gap: 0.6rem }
.wood {
  display: grid; align-content: end; justify-content: start; justify-items: start; gap: 0; height: 5.25rem; padding: 0.5rem 0.6rem;
  border: 2px solid transparent; border-radius: 0.75rem; background-origin: border-box;
  color: white; font-size: 0.85rem; line-height: 1.25; text-align: left;
}
.trophy {
  display: flex; align-items: center; gap: 0.2rem; margin-bottom: 0.2rem; padding: 0 0.4rem; border-radius: 1rem;
  background: var(--gold); color: var(--ink); font-size: 0.72rem; font-weight: 700;
}
.wood small { color: inherit }
.wood[aria-pressed="true"] { border-color: var(--ink); box-shadow: 0 0 0 2px var(--gold) }
.wood-bluebell_ride { background-image: linear-gradient(#a5d6d0, #c7dfb0 22%, #2f6b45 55%) }
.wood-amber_hollow { background-image: linear-gradient(#e0826b, #f8cd92 22%, #843c22 55%) }
.wood-moth_wood { background-image: linear-gradient(#0b1232, #4a6ba0 22%, #12304a 55%) }

.start { display: flex; flex-wrap: wrap; gap: 0.6rem; margin-top: 0.4rem }
.start button { flex: 1 1 auto; min-height: 3rem; padding-inline: 0.6rem; font-size: 1rem }
.start button.carry-on { display: grid; place-content: center; flex-basis: 100%; gap: 0; line-height: 1.15 }
.carry-on small { color: inherit; font-weight: 400 }

@media (max-width: 40rem) {
  .menu { inset: auto 0.5rem 0.5rem; width: auto; max-height: calc(100dvh - 1rem); padding: 1.1rem; gap: 0.65rem }
  h1 { font-size: 2rem }
  p { font-size: 0.85rem }
  .wood { height: 4.25rem; padding: 0.4rem; font-size: 0.78rem }
}

/* On a phone that's on its side, the rivals go in a second column. */
@media (max-height: 30rem) and (min-width: 36rem) {
  .menu {
    inset: 0.5rem; width: auto; max-height: none; padding: 1rem; gap: 0.5rem 1.5rem; align-content: safe center;
    grid-auto-flow: column; grid-template: auto auto auto / 1fr 1fr;
  }
  h1 { font-size: 1.9rem }
  p { font-size: 0.85rem }
  .wood { height: 4.25rem; font-size: 0.78rem }
  .start { align-items: end; gap: 0.4rem }
  .start button { padding-inline: 0.4rem; font-size: 0.85rem }
}
