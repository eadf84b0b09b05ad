svg { display: block; width: 100%; aspect-ratio: 1200 / 290; border-radius: 12px; }

.gorge { fill: #3f6a58; }
.earth { fill: #463c36; }
.brick { fill: #20393f; }
.mortar { fill: none; stroke: #2a474e; }
.vault { stroke: #80705a; stroke-width: 4; }

stop { transition: stop-color var(--tick) linear; }
.water-clear { stop-color: var(--clear); }
.water-cloudy { stop-color: var(--cloudy); }
.water-muddy { stop-color: var(--muddy); }

.flume { stroke: #d9eef0; stroke-width: 2.5; }
.pipe, .bore, .current { fill: none; }
.pipe { stroke: #b08a4a; stroke-width: 26; }
.bore { stroke-width: 18; }
.empty-bore { stroke: #27211d; }
.current {
  stroke: #ffffff77;
  stroke-width: 2;
  stroke-linecap: round;
  stroke-dasharray: 14 46;
  animation: flow 0.6s linear infinite var(--motion);
}
@keyframes flow { to { stroke-dashoffset: -60; } }

.sign { fill: #dccbaa; font-size: 11px; font-weight: 700; letter-spacing: 0.12em; text-anchor: middle; }
.signboard { fill: var(--paper); }
.on-water { fill: #12343b; }
.wheel { fill: #27211d; stroke: var(--mint); stroke-width: 5; transition: rotate 0.6s, stroke 0.3s; }
.shut .wheel { rotate: 135deg; stroke: #ff6b52; }
.shut .sign { fill: var(--coral); }

.dish { fill: #a5e3ee2e; stroke: #d9eef055; stroke-width: 1.5; }
.hoist { translate: 0 245px; transition: translate 0.45s ease-in-out; }
.resting .hoist { translate: 0 169px; }
.thought rect { fill: var(--paper); }
.thought text { fill: var(--ink); font-size: 11.5px; font-weight: 700; text-anchor: middle; }
.thought-water rect { fill: var(--alarm); }
.thought-water text { fill: white; }
.name { fill: var(--paper); font: 700 14px var(--font-heading); }
.resting .name { fill: var(--mist); font-weight: 400; }
.lamp { fill: #10242a; stroke: #80705a; stroke-width: 1.5; }
.counting .lamp { fill: var(--alarm-glow); stroke: #ffc9bd; filter: drop-shadow(0 0 5px var(--alarm-glow)); }

.shaking { animation: shake 0.1s linear 4; }
@keyframes shake { 50% { translate: 1px 2px; } }

/* On a phone that's held sideways, a bubble takes all the room that its berth has. */
@media (max-width: 1050px) { /* Layout: small-scene */
  .thought { transform-box: fill-box; transform-origin: bottom; scale: 1.5; }
  .thought text { font-size: 13.5px; }
}

/* A phone gives up the scene's two ends, to keep the clams large enough to see. */
@media (max-width: 640px) { /* Layout: phone-scene */
  svg { aspect-ratio: 1010 / 330; }
  .name { font: 34px var(--font-sans); text-anchor: middle; translate: 16px 15px; }
  .lamp { transform-box: fill-box; transform-origin: center; translate: 27px 37px; scale: 1.7; }
  #gate { font-size: 27px; letter-spacing: 0; translate: -44px -4px; }
  .sign:not(#gate), .signboard { display: none; }

  /* A bubble that could be read would be wider than its berth. The trace gives the same reason. */
  .thought > * { display: none; }
}
