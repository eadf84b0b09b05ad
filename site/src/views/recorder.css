section { --slide: var(--tick); container-type: inline-size; padding-block: 8px; }

.line {
  display: grid;
  grid-template-columns: 8.25rem minmax(0, 1fr) 6.25rem 3.75rem 9.5rem;
  align-items: center;
  column-gap: 10px;
  border-bottom: 1px solid var(--rule);
}

.who { display: grid; grid-template-columns: 38px 1fr; align-items: center; column-gap: 6px; }
.who svg { grid-row: span 2; width: 38px; }
.who b { color: var(--pen); font: 700 1rem/1.1 var(--font-heading); }

.trace { position: relative; margin-right: 12px; }
.nib {
  position: absolute;
  left: 100%;
  width: 15px;
  height: 8px;
  translate: -1px -50%;
  background: var(--pen);
  clip-path: polygon(0 50%, 60% 0, 100% 15%, 100% 85%, 60% 100%);
  transition: top var(--tick) linear;
}

footer { padding-top: 7px; }
