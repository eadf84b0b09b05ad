.strip, .ruler { display: block; width: 100%; overflow: hidden; container-type: inline-size; }
.strip { height: var(--strip-height, 2.375rem); background: var(--white-paper); }
.ruler { height: 30px; font-size: 11px; }
.paper { transition: translate var(--slide, 0s) linear; }
.stretched, .truck-mark { overflow: visible; }

polyline {
  fill: none;
  stroke: var(--pen);
  stroke-width: 1.5;
  stroke-linejoin: round;
  vector-effect: non-scaling-stroke;
}

.ruling { stroke: var(--rule); }
line.tremor { stroke: #7d7668; stroke-dasharray: 2 3; }
.ruler text { --reach-left: -3px; --reach-right: calc(3px + 4.6ch); fill: var(--faint-ink); }
.truck-mark { fill: #5d584d; stroke: var(--paper); stroke-width: 0.6; }

.rest { --mark: #dbe9f1; }
.water-cloudy { --mark: #cfd8bd; }
.water-muddy { --mark: #dcb583; }
.water-tainted { --mark: #d9b8ee; }
.alarm { --mark: #f59c8c; }
.meal { --mark: #3f9b4f; }
.why-water { --mark: #a82413; }
.why-startled { --mark: #8a5a00; }
.why-full { --mark: #2b7539; }
.why-sleepy { --mark: #4a55a8; }
.closing { font-size: 10px; font-weight: 700; }
.closing text { --reach-left: calc(var(--letters) * 0.5ch); --reach-right: var(--reach-left); fill: var(--mark); text-anchor: middle; }
rect, .meal { fill: var(--mark); }

/* A word has its full size if it reaches neither end of the strip, and otherwise none at all. */
text {
  --spare: min(var(--room-left) - var(--reach-left), var(--room-right) - var(--reach-right));
  font-size: clamp(0px, var(--spare) * 1000000, 1em);
}

.legend {
  display: flex;
  flex-wrap: wrap;
  gap: 2px 14px;
  margin: 0;
  padding: 0;
  list-style: none;
  color: var(--faint-ink);
  font-size: 0.75rem;
}
.legend li, .reasons span { display: flex; align-items: center; gap: 5px; margin: 0; }
.legend i { width: 14px; height: 11px; border-radius: 2px; background: var(--mark); }
.legend .meal { width: 8px; height: 8px; border-radius: 50%; }
.legend .tremor { width: 0; border-left: 1.5px dashed #7d7668; }
.legend .reasons { flex-wrap: wrap; gap: 0 10px; }
.reasons i { height: 4px; border-radius: 0; }
