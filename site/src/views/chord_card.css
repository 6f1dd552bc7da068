.tag {
  padding: 0.9rem 1.1rem 1rem;
  border-radius: var(--radius);
  background: var(--paper);
  color: var(--ink);
  box-shadow: 0 8px 20px #0006;
}

/* These keep their heights, so that nothing below them jumps as the chord changes. */
.symbol {
  height: 3.6rem;
  margin: 0;
  font: 700 2.6rem / 3.6rem var(--font-heading);
  white-space: nowrap;
}

.symbol.long { font-size: 1.45rem }
.symbol small { font-size: 0.5em; color: var(--rubber); vertical-align: 0.5em; line-height: 0 }
.words { min-height: 2.6em; margin: 0; line-height: 1.3; color: var(--faint-ink) }

dl {
  display: grid;
  grid-template-columns: auto minmax(0, 1fr);
  gap: 0.3rem 0.75rem;
  margin: 0.4rem 0 0;
  padding-top: 0.7rem;
  border-top: 1px dashed #b9a382;
  font-size: 0.82rem;
}

dt { color: var(--faint-ink) }
dd { margin: 0; font-variant-numeric: tabular-nums }
.route { height: 3em; line-height: 1.5; overflow-y: auto }
.stretch { display: flex; align-items: center; gap: 0.6rem }
.gauge { flex: 1; height: 7px; border-radius: 4px; background: #e6d7ba }
.gauge span { display: block; height: 100%; border-radius: inherit; background: var(--rubber) }

/* Below the board, the controls matter more, and the nameplate already names the chord. */
@media (max-width: 860px) {
  .tag { order: 1 }
}

@media (max-height: 720px) {
  .tag { padding-block: 0.2rem 0.6rem }
  .route { height: 1.5em }
}
