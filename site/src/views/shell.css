.valve { fill: var(--shell); stroke: var(--pen); stroke-width: 1.6; stroke-linejoin: round; }
.lower { fill: color-mix(in srgb, var(--shell) 80%, var(--pen)); }
.ridge { fill: none; stroke: var(--pen); stroke-width: 1; stroke-linecap: round; opacity: 0.45; }
.shine { fill: none; stroke: white; stroke-width: 2; stroke-linecap: round; opacity: 0.6; }
.lid { transition: rotate 0.35s ease-out; }
.flesh { fill: #f6b5a2; stroke: #c97b6b; }
.eye { fill: white; stroke: #a35f52; stroke-width: 0.7; }
.pupil { fill: #22282b; }
.eyelid { fill: #d98b7a; }
