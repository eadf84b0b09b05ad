section { display: grid; gap: 6px; transition: box-shadow 0.2s; }
header { display: flex; align-items: center; justify-content: space-between; }

#alarm-status { padding: 2px 10px; border-radius: 99px; font-size: 0.8rem; font-weight: 700; }
.alarm-quiet #alarm-status { background: var(--pale-good); color: var(--good); }
.alarm-flushing #alarm-status { background: var(--pale-caution); color: var(--dark-caution); }
.alarm-sounding #alarm-status { background: var(--alarm); color: white; }
.alarm-sounding { box-shadow: 0 0 0 3px var(--alarm-glow), 0 0 24px #ff5a4099; }

label { gap: 0; font-size: 0.9rem; font-weight: 400; }
label b { color: var(--primary-text); }

.tally { display: flex; align-items: center; gap: 8px; min-height: 2rem; color: var(--faint-ink); font-size: 0.8rem; line-height: 1rem; }
.lamps { display: flex; gap: 3px; }
.lamps i { width: 12px; height: 12px; border: 1.5px solid #b7a887; border-radius: 50%; }
.lamps .lit { border-color: var(--alarm); background: var(--alarm-glow); }

#shortfall { margin: 0; color: var(--alarm); font-size: 0.8rem; font-weight: 700; }
