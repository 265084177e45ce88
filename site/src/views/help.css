.help {
  display: flex; flex-wrap: wrap; gap: 0.2rem 1rem;
  margin: 0; padding: 0; list-style: none; color: var(--soft); font-size: 0.85rem;
}
kbd + kbd { margin-left: 0.15rem }
.with-touch { display: none }

@media (pointer: coarse) {
  .with-keys { display: none }
  .with-touch { display: flex }
}
