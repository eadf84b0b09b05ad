section { --slide: var(--tick); container-type: inline-size; padding-block: 8px; }

.line {
  display: grid;
  grid-template:
    "who trace needs feed   meals  rota" 1fr
    "who trace needs remark remark remark" auto
    / 7.5rem minmax(0, 1fr) 5.75rem 3.25rem 2.25rem 9.5rem;
  align-items: center;
  column-gap: 8px;
  border-bottom: 1px solid var(--rule);
}

.who { display: grid; grid-area: who; grid-template-columns: 38px 1fr; align-items: center; gap: 0 6px; padding: 0; text-align: left; }
.picture { grid-row: span 2; width: 38px; }
.who b { color: var(--pen); font: 700 1rem/1.1 var(--font-heading); }

.who small { color: var(--faint-ink); font-size: 0.72rem; line-height: 1.2; text-decoration: underline dotted; white-space: nowrap; }
.who:hover b { text-decoration: underline; }
.who .known { color: var(--good); font-weight: 700; text-decoration: none; }

.trace { position: relative; grid-area: trace; margin-right: 12px; }
.nib {
  position: absolute;
  left: 100%;
  width: 15px;
  height: 8px;
  translate: -1px -50%;
  background: var(--pen);
  clip-path: polygon(0 50%, 60% 0, 100% 15%, 100% 85%, 60% 100%);
  transition: top var(--tick) linear;
}

footer { display: grid; grid-template-columns: 1fr auto; align-items: start; gap: 8px; padding-top: 6px; }

/* On a phone, each trace gets a line of its own, under the clam's controls. */
@container (max-width: 42.5rem) { /* Layout: two-line-rows */
  .line {
    grid-template:
      "who    feed   meals  rota   rota"
      "remark remark remark remark remark"
      "trace  trace  trace  trace  needs"
      / minmax(0, 1fr) 2.75rem 2.25rem 5rem 2.75rem;
    gap: 2px 5px;
    padding-block: 4px;
  }
  .who { grid-template-columns: minmax(0, 28px) 1fr; column-gap: 4px; }
  .picture { width: 100%; }
  .heads h2 { white-space: nowrap; }
  footer { grid-template-columns: 1fr; }
}

/* With large text too, the rota needs another line, or the controls would cover the name. */
@container (max-width: 19rem) { /* Layout: three-line-rows */
  .line {
    grid-template:
      "who    feed   meals"
      "rota   rota   rota"
      "remark remark remark"
      "trace  trace  needs"
      / minmax(0, 1fr) 2.75rem 2.75rem;
  }
}
