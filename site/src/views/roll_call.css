.roll-call { --background: var(--white-paper); --card: var(--white-paper); }
.roll-call :global(td) { height: auto; padding-block: 3px; }

.portrait { display: flex; flex-wrap: wrap; align-items: center; gap: 0 8px; }
.picture { width: 32px; height: 30px; }
.portrait b { color: var(--pen); font: 700 1rem var(--font-heading); }
.portrait small { color: var(--faint-ink); }

.verdict-earned { color: var(--good); }
.verdict-cried_wolf { color: var(--caution); }
.verdict-let_it_pass { color: var(--alarm); }
.verdict-untested { color: var(--faint-ink); font-weight: 400; }

.key { margin: 0; color: var(--faint-ink); font-size: 0.76rem; line-height: 1.35; }
