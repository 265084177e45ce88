.help {
  display: flex; flex-wrap: wrap; gap: 0.2rem 1rem;
  margin: 0; padding: 0; list-style: none; color: var(--soft); font-size: 0.85rem;
}
kbd {
  display: inline-block; min-width: 1.5rem; padding: 0 0.35rem; border: 1px solid #fff5; border-radius: 0.3rem;
  background: #ffffff1a; color: var(--cream); font: inherit; font-weight: 700; text-align: center;
}
kbd + kbd { margin-left: 0.15rem }
.with-touch { display: none }

@media (pointer: coarse) {
  .with-keys { display: none }
  .with-touch { display: flex }
}
