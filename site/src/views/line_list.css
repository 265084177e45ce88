.line { grid-area: list; align-self: start; width: 15.5rem; padding: 0.75rem 1rem }
h2 { margin: 0; font-size: 1.1rem }
p { margin: 0.25rem 0 0; color: var(--soft); font-size: 0.85rem }
ol { margin: 0; padding: 0; list-style: none }
li { display: flex; align-items: center; gap: 0.55rem; margin-top: 0.4rem; font-size: 0.95rem }

.mark {
  display: grid; place-items: center; flex: none; width: 1.5em; height: 1.5em; border-radius: 50%;
  background: var(--beacon); color: var(--ink); font-size: 0.9em; font-weight: 700; line-height: 1;
}
.made .mark { background: var(--good); animation: pop 0.35s }
.missed .mark { background: var(--bad); animation: pop 0.35s }
.missed .words { color: var(--bad) }

@keyframes pop { from { scale: 1.7 } }

@media (max-width: 40rem), (max-height: 30rem) {
  .line { width: auto; max-width: 12rem; padding: 0.4rem 0.6rem }
  h2 { font-size: 0.9rem }
  p { display: none }
  li { gap: 0.35rem; margin-top: 0.15rem; font-size: 0.75rem }
}
