.gauges { display: flex; gap: 1.5rem; margin: 0; padding: 0.5rem 1.1rem 0.7rem }
dt { color: var(--soft); font-size: 0.75rem }
dd { margin: 0; font-size: 1.15rem; font-weight: 700; font-variant-numeric: tabular-nums }
.speed dd { display: flex; align-items: center; justify-content: space-between; width: 12.5rem }
.dial { position: relative; width: 7rem; height: 0.5rem; border-radius: 1rem; background: #fff3 }
.fill { position: absolute; inset: 0 auto 0 0; border-radius: inherit; background: var(--gold) }
.limit { position: absolute; inset-block: -0.25rem; width: 2px; background: white }
.slow dt { color: var(--good) }
.slow .fill { background: var(--good) }

/* A contrast theme drops backgrounds. The mark's edge keeps it apart from the fill. */
@media (forced-colors: active) {
  .dial { forced-color-adjust: none; outline: 1px solid CanvasText; background: Canvas }
  .fill, .slow .fill { background: Highlight }
  .limit { inset-block: -0.35rem; width: 3px; outline: 2px solid Canvas; background: CanvasText }
}

.cue {
  position: fixed; top: 33%; left: 50%; translate: -50% 0;
  margin: 0; padding: 0.35rem 1.1rem; border-radius: 2rem;
  background: #a92a20e6; color: white; font-size: 1.2rem; font-weight: 700; white-space: nowrap;
}
.cue.welcome { background: var(--good); color: var(--ink) }

.flare {
  display: none; position: fixed; right: 1.25rem; bottom: 6rem;
  width: 6rem; height: 6rem; border: 0; border-radius: 50%;
  background: var(--gold); color: var(--ink); font-size: 1.15rem; font-weight: 700; touch-action: none;
}
.flare[aria-pressed="true"] { background: var(--good) }
@media (max-height: 30rem) { .flare { bottom: 1.25rem } }
@media (any-pointer: coarse) { .flare { display: block } }

.stick {
  position: fixed; width: 140px; height: 140px; translate: -50% -50%;
  border: 2px solid #fff6; border-radius: 35%; pointer-events: none;
}
.stick span { position: absolute; width: 36px; height: 36px; translate: -50% -50%; border-radius: 50%; background: #fff9 }
