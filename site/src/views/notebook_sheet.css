.spread { display: grid; grid-template-columns: minmax(0, 1fr) 22.5rem; gap: 24px; }
h3 { margin: 0; font-size: 1.1rem; }
.hint { min-height: 2.6em; margin: 2px 0 6px; color: var(--faint-ink); font-size: 0.82rem; line-height: 1.3; }

.days { --strip-height: 44px; }
.day, .under { display: grid; grid-template-columns: 2.25rem minmax(0, 1fr); align-items: center; border-bottom: 1px solid var(--rule); color: var(--faint-ink); font-size: 0.78rem; }
.under { padding-block: 4px 10px; border: 0; }
.hours div { display: grid; grid-column: 2; grid-template-columns: repeat(4, 1fr); text-align: center; }

.choice {
  display: grid;
  grid-template-columns: 1fr auto;
  gap: 0;
  width: 100%;
  margin-bottom: 4px;
  padding: 5px 10px;
  border: 1px solid var(--rule);
  border-radius: 6px;
  background: var(--white-paper);
  line-height: 1.3;
  text-align: left;
}
.choice small { grid-column: 1 / -1; color: var(--faint-ink); font-size: 0.76rem; }
.choice i { font-size: 0.8rem; }
.choice:hover:enabled { border-color: var(--dark-brass); }
.choice:disabled { opacity: 0.6; }
.choice[aria-pressed="true"] { border-color: var(--dark-brass); background: #fbe9b9; }
.choice.confirmed { border-color: var(--good); background: var(--pale-good); opacity: 1; }
.ruled-out b { text-decoration: line-through; }

@media (max-width: 50em) { /* Layout: narrow-notebook */
  .spread { grid-template-columns: minmax(0, 1fr); }
  .days { --strip-height: 36px; }
}
