ul { margin: 0; padding: 0; list-style: none }
li { display: flex; align-items: center; gap: 0.55rem; margin: 0 }
li > div { display: grid; line-height: 1.25 }

.scores { grid-area: scores; display: flex; flex-wrap: wrap; gap: 0.5rem; min-width: 0 }
.scores li { padding: 0.35rem 0.9rem 0.35rem 0.4rem; border-radius: 2rem; white-space: nowrap }
.scores li[aria-current="true"] { border-color: var(--gold); box-shadow: 0 0 0 2px var(--gold) }
.out :global(.portrait) { filter: grayscale(1); opacity: 0.6 }
.out b { text-decoration: line-through }

.letters { display: flex; gap: 0.2em; color: #ffffff40; font-weight: 800 }
.taken { color: var(--bad); animation: stamp 0.6s }

@keyframes stamp { from { scale: 3; opacity: 0 } }

.standings h2 { margin: 0; color: var(--gold); font-size: 1.7rem }
.standings li { padding-block: 0.45rem }
.standings .letters { margin-left: auto; font-size: 1.2rem }
.standings small { color: var(--soft) }

@media (max-width: 46rem), (max-height: 30rem) {
  .scores { gap: 0.25rem; font-size: 0.72rem }
  .scores li { padding: 0.25rem 0.45rem; border-radius: 0.7rem }
  .scores :global(.portrait) { display: none }
}

/* A contrast theme drops colors and shadows, so a taken letter is a solid tile, and the turn a ring. */
@media (forced-colors: active) {
  .scores li[aria-current="true"] { outline: 5px solid Highlight; outline-offset: -4px }
  .letters { gap: 1px; color: GrayText; font-weight: 400 }
  .letters span { padding-inline: 0.1em }
  .taken { forced-color-adjust: none; background: CanvasText; color: Canvas; font-weight: 800 }
}
