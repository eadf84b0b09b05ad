.switches { display: grid; grid-template-columns: repeat(3, auto); justify-content: start; gap: 2px 10px; color: var(--faint-ink); font-size: 0.75rem; }
.switches b { grid-column: 1 / -1; line-height: 1.2; }
label { display: flex; align-items: center; gap: 4px; color: var(--ink); font-size: inherit; font-weight: 400; }
input { margin: 0; }

#call { display: flex; flex-wrap: wrap; align-items: baseline; gap: 0 12px; }
#call b { font: 700 1rem var(--font-heading); white-space: nowrap; }
ul { flex: 1 1 min-content; min-width: 11rem; margin: 0; padding: 0; list-style: none; }
li { margin: 0; }
