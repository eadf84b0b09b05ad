.needs { display: grid; grid-area: needs; gap: 3px; }
.gauge {
  display: grid;
  grid-template-columns: 2.8rem 1fr;
  align-items: center;
  color: var(--faint-ink);
  font-size: 0.7rem;
  line-height: 1.1;
}
.gauge-food { --fill: #5ea65f; }
.gauge-energy { --fill: #4d8fb8; }
.gauge.low { --fill: var(--alarm); color: var(--alarm); font-weight: 700; }
.track { height: 6px; border-radius: 3px; background: var(--rule); }
.track span { display: block; height: 100%; border-radius: inherit; background: var(--fill); }

.feed { grid-area: feed; width: 100%; padding-inline: 0; }
.feed.urgent { border-color: var(--dark-brass); background: var(--brass); font-weight: 700; }

.meals { display: grid; grid-area: meals; grid-template-columns: auto; place-content: center; justify-items: center; align-self: stretch; gap: 0; }
.meals input { margin: 0; }
.all-meals b { color: var(--faint-ink); font-size: 0.68rem; line-height: 1.2; }

.remark { grid-area: remark; font-size: 0.7rem; font-weight: 700; line-height: 1.1; text-align: right; }
.unfed { color: var(--alarm); }
.excused { color: var(--caution); }

.rota { display: grid; grid-area: rota; grid-template-columns: repeat(4, 1fr); gap: 2px; }
.rota button {
  display: grid;
  place-items: center;
  height: 1.875rem;
  padding: 0;
  border: 1px solid var(--rule);
  border-radius: 5px;
  background: var(--white-paper);
  color: #7a725e;
  font-size: 0.72rem;
  font-weight: 400;
}
.rota button:hover { border-color: #4d8fb8; }
.rota button[aria-pressed="true"] { border-color: #a9c8db; background: #cfe3ef; color: #1f5577; font-weight: 700; }
.rota button.now { border-color: var(--dark-brass); box-shadow: 0 0 0 1px var(--dark-brass); }

.rota-heads { row-gap: 0; line-height: 1.3; color: var(--faint-ink); font-size: 0.68rem; text-align: center; white-space: nowrap; }
.rota-heads b { grid-column: 1 / -1; }
.rota-heads .now { border-radius: 4px; background: var(--brass); color: var(--deep); }

/* The controls make room for a remark, so that the row is no taller for it. */
@container (width > 42.5rem) { /* Layout: not two-line-rows */
  .feed:has(~ .remark), .remark ~ .rota button { height: 1.375rem; min-height: 0; }
}

@container (max-width: 42.5rem) { /* Layout: two-line-rows */
  .gauge { grid-template-columns: 1fr; font-size: 0.65rem; }
  .track { height: 4px; }
  .rota-heads { font-size: 0.62rem; }
}
