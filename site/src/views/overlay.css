/* Drags go through to the canvas, everywhere but on a button. */
.overlay {
  position: fixed; inset: 0; padding: 1rem; pointer-events: none;
  display: grid; gap: 0.75rem;
  grid-template: "scores scores tools" auto "list . map" minmax(0, 1fr) "foot foot foot" auto / auto 1fr auto;
}
.overlay :global(button) { pointer-events: auto }
.tools :global(button) { width: 2.6rem; height: 2.6rem; background: #131e1adb; color: var(--cream) }
.tools { grid-area: tools; display: flex; justify-content: end; align-items: start; gap: 0.5rem }

@media (max-width: 40rem), (max-height: 30rem) {
  .overlay { padding: 0.5rem; gap: 0.4rem }
  .tools { gap: 0.25rem }
  .tools :global(button) { width: 2.4rem; height: 2.4rem }
}

/* On a narrow phone, four scores and three buttons don't fit in one row. */
@media (width < 25rem) {
  .overlay {
    grid-template:
      "scores scores scores" auto "list . tools" auto "list . map" minmax(0, 1fr) "foot foot foot" auto / auto 1fr auto;
  }
}
