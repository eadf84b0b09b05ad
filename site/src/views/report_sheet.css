.findings { display: grid; grid-template-columns: minmax(0, 1fr); gap: 10px; }
p { margin: 0; }
#summary { font: 1.15rem var(--font-heading); }

.days { display: grid; grid-template-columns: repeat(7, 1fr); gap: 4px; margin: 0; padding: 0; list-style: none; }
.days li { display: flex; flex-direction: column; gap: 2px; margin: 0; padding: 3px 6px 6px; border: 1px solid var(--rule); border-radius: 6px; background: var(--white-paper); }
.days span { color: var(--faint-ink); font-size: 0.75rem; }
small { padding: 1px 6px; border-radius: 4px; font-size: 0.76rem; font-weight: 700; }
.good { background: var(--pale-good); color: #1b5c40; }
.bad { background: #f9d6cf; color: #962414; }
.wrong { background: var(--pale-caution); color: var(--dark-caution); }

.next { display: flex; flex-wrap: wrap; align-items: center; gap: 8px 20px; padding: 10px 14px; border-radius: 8px; background: #f1e7cc; }
.next p { flex: 1 1 20rem; }

@media (max-width: 40em) { /* Layout: phone */
  .days { grid-template-columns: 1fr; gap: 2px; }
  .days li { flex-flow: row wrap; align-items: center; padding-bottom: 3px; }
  .days span { width: 2rem; }
}
