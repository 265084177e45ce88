footer { grid-area: foot; display: flex; justify-content: center; align-items: end; gap: 0.5rem }

.prompt {
  display: grid; grid-template-columns: 1fr auto; align-items: center; gap: 0.6rem 1.25rem;
  width: min(42rem, 100%); padding: 0.9rem 1.25rem;
}
h2 { margin: 0; font-size: 1.4rem }
p { margin: 0.15rem 0 0 }
.choices { display: flex; flex-wrap: wrap; gap: 0.5rem }
.choices :global(button) { min-height: 2.75rem; padding-inline: 1.25rem; font-size: 1rem }
.watching { display: flex; align-items: center; gap: 1rem; padding: 0.45rem 0.5rem 0.45rem 1.1rem }
.watching p { margin: 0; font-weight: 600 }
.keys { grid-column: 1 / -1 }

/* Three buttons would squeeze the words, so they get a row of their own. */
.prompt:has(.choices > :nth-child(3)) { grid-template-columns: 1fr }
.choices:has(> :nth-child(3)) { justify-content: end }

@media (max-width: 40rem) {
  .prompt { grid-template-columns: 1fr; padding: 0.75rem 1rem; font-size: 0.9rem }
  h2 { font-size: 1.2rem }
  .choices { order: 1 }
  .choices :global(button) { flex: 1 1 auto; padding-inline: 0.5rem; font-size: 0.9rem }
}
@media (max-height: 30rem) {
  .prompt { padding: 0.4rem 0.9rem; gap: 0 1rem; font-size: 0.8rem }
  h2 { font-size: 1rem }
}
