section { display: grid; grid-template-rows: auto 1fr; gap: 4px; }
header { display: flex; align-items: baseline; justify-content: space-between; }

/* The log takes the height that's left, and never stretches the page. */
.pages { contain: size; min-height: var(--log-height, 5rem); overflow-y: auto; font-size: 0.82rem; line-height: 1.3; scrollbar-width: thin; }
p { margin: 0; }

.entry {
  display: grid;
  grid-template-columns: 3.6rem 1fr auto;
  align-items: baseline;
  gap: 6px;
  padding-block: 5px;
  border-bottom: 1px solid var(--rule);
  animation: arrive 1.5s;
}
@keyframes arrive { from { background: #f8dd9c; } }
time { color: var(--faint-ink); font-size: 0.72rem; white-space: nowrap; }
b { color: var(--good); }
.loss { color: var(--alarm); }

.handover { display: grid; gap: 6px; padding-top: 4px; font: italic 0.92rem/1.2 var(--font-heading); }
.signature { color: var(--faint-ink); display: flex; align-items: baseline; justify-content: space-between; }
.signature button { font: 0.85rem var(--font-sans); }
