header {
  display: flex;
  flex-wrap: wrap;
  align-items: center;
  gap: 0.5rem 1rem;
  color: var(--paper);
}

hgroup { margin-right: auto; }
h1 { font-size: 1.6rem; line-height: 1.1; }
#week { margin: 0; color: var(--mist); font-size: 0.85rem; }

/* A fixed size keeps the bar still as the days' names change, and as All hands comes and goes. */
.times { display: grid; align-content: center; width: 9.5rem; height: 2.25rem; text-align: right; white-space: nowrap; }
#clock { margin: 0; font: 1.2rem var(--font-heading); font-variant-numeric: tabular-nums lining-nums; }
#all-hands-end { margin: 0; color: var(--coral); font-size: 0.8rem; font-weight: 700; line-height: 1.1; }

.controls { display: flex; gap: 0.5rem; }
.controls button { font-size: 0.875rem; }
.play { width: 6rem; border: 0; background: var(--brass); color: var(--deep); font-weight: 700; }
.play:hover { background: #f3cd79; }

.all-hands { width: 6rem; padding-inline: 0; border: 1px solid var(--coral); background: none; color: var(--coral); font-weight: 700; }
.all-hands:hover { background: #ffffff14; }
.all-hands.called { background: var(--coral); color: var(--deep); }

.paces { display: flex; padding: 3px; border-radius: var(--radius); background: #ffffff14; }
.paces button { min-height: 0; border: 0; background: none; box-shadow: none; color: var(--mist); }
.paces button:hover { color: white; }
.paces button[aria-pressed="true"] { background: #ffffff2b; color: white; }

.tools { display: flex; gap: 4px; }
.tools button { border: 0; background: #ffffff14; color: var(--paper); }
.tools button:hover { background: #ffffff2b; }

.trust { display: grid; gap: 4px; width: 9.5rem; color: var(--mist); font-size: 0.85rem; }
.trust > :first-child { display: flex; align-items: baseline; justify-content: space-between; }
.trust b { color: var(--paper); font-size: 1.2rem; line-height: 1; }
.bar { height: 6px; border-radius: 3px; background: #ffffff24; }
.bar span { display: block; height: 100%; border-radius: inherit; background: var(--mint); transition: width 0.6s; }

/* A notice has a row of its own in the bar, so that it stays in view as a phone scrolls. */
.notice { flex-basis: 100%; grid-column: 1 / -1; margin: 0; padding: 6px 12px; font-size: 0.85rem; line-height: 1.3; }

/* On a large screen it lies over the sky instead, between the rain and the bell, so nothing moves. */
@media (width > 68em) and (height > 38em) { /* Layout: not sticky-bar */
  .notice {
    position: fixed;
    inset-inline: 0 4vw;
    z-index: 1;
    width: fit-content;
    max-width: min(52vw, 46rem);
    margin-inline: auto;
    box-shadow: 0 2px 10px #06171b66;

    /* It hangs from the bar's lower edge, so it covers none of the bar, however tall that is. */
    align-self: end;
    translate: 0 calc(100% + 14px);
  }
}

button:focus-visible { outline-color: white; }

/* On a narrow or short screen the page scrolls, so the clock and its controls stay at the top. */
@media (max-width: 68em), (max-height: 38em) { /* Layout: sticky-bar */
  header { position: sticky; top: 0; z-index: 1; column-gap: 0.75rem; margin-inline: -8px; padding: 8px; background: var(--deep); }
}

@media (max-width: 40em) { /* Layout: phone */
  header {
    display: grid;
    grid-template: "title title tools" 2.75rem "clock trust trust" "controls controls controls" / 1fr auto auto;
    gap: 6px 8px;
    top: calc(-2.75rem - 8px);
  }
  hgroup { grid-area: title; }
  h1 { font-size: 1.4rem; }
  .times { grid-area: clock; text-align: left; }
  .trust { grid-area: trust; }
  .tools { grid-area: tools; justify-self: end; }
  .controls { grid-area: controls; gap: 6px; }
  .play { width: 5rem; padding-inline: 0; }
  .paces, .paces button { flex: 1; }
  .paces button { padding-inline: 0; }
}

/* This is a phone with large text. */
@media (max-width: 22em) { /* Layout: tiny-bar */
  header {
    grid-template: "title title" 2.75rem "trust tools" 2.75rem "clock clock" "controls controls" / 1fr auto;
    top: calc(-5.5rem - 14px);
  }
  .trust { width: auto; }
  .controls { flex-wrap: wrap; }
  .play, .all-hands { flex: 1 0 auto; }
  .paces { flex-basis: 100%; }
}

/* Where the bar and its notice would leave too little of the screen, they scroll with the page. */
@media (max-height: 19em), (max-width: 30em) and (max-height: 27em) { /* Layout: loose-bar */
  header { position: static; }
}
