.gliding { transition: translate var(--tick) linear; }

.sky-day { --air: #bfe3ec; --far: #9cc7b0; --near: #77ad82; }
.sky-dawn { --air: #f6d3b3; --far: #a9b5a3; --near: #779a7b; }
.sky-dusk { --air: #e59f86; --far: #8b7f8c; --near: #587567; }
.sky-night { --air: #1d3358; --far: #294763; --near: #2b5557; }
.sky-day.rain-downpour { --air: #8d9fa9; --far: #7a9a90; --near: #5f8f70; }
.air { fill: var(--air); }
.far-hills { fill: var(--far); }
.near-hills { fill: var(--near); }
.fir { fill: color-mix(in srgb, var(--near) 65%, #06301f); }
.air, .far-hills, .near-hills, .fir, .stars, .weather, .cloud, .window, .wall {
  transition: fill calc(var(--tick) * 5), opacity calc(var(--tick) * 3), filter calc(var(--tick) * 5);
}

.stars { stroke: white; stroke-width: 2.5; stroke-linecap: round; opacity: 0; }
.sky-night .stars { opacity: 0.9; }
.sun { fill: #ffd766; stroke: #ffd76655; stroke-width: 10; }
.moon { fill: #f5efd5; }

.rain-dry .weather { opacity: 0; }
.cloud { fill: #eef3f4; }
.rain-downpour .cloud { fill: #4b5865; }
.drops { stroke: #f2fbff; stroke-width: 1.5; stroke-dasharray: 4 20; animation: fall 0.5s linear infinite var(--motion); }
.rain-downpour .drops { stroke-width: 2.5; stroke-dasharray: 7 5; }
@keyframes fall { to { stroke-dashoffset: -48; } }

.road { fill: #454a4d; }
.piers { stroke: #6d6a62; stroke-width: 10; }
.cargo { fill: #f0e6cf; stroke: #8d8570; }
.cab { fill: #d2553c; }
.glass { fill: #d6eef3; }
.wheels { stroke: #22282b; stroke-width: 13; stroke-linecap: round; }

.roof { fill: #9c4a38; }
.window { fill: #6d8f9b; }
.town-night .window, .town-dusk .window { fill: #ffd766; }
.town-night .wall { filter: brightness(0.55); }
.legs, .frame { fill: none; stroke: #6b4f3a; stroke-width: 3; }
.frame { stroke-width: 5; }
.tank { fill: #8fb3ba; }

.bell { fill: var(--brass); stroke: #8a6420; stroke-width: 1.5; }
.peal { fill: none; stroke: var(--alarm-glow); stroke-width: 3.5; stroke-linecap: round; opacity: 0; }
.ringing .peal { opacity: 1; }
.ringing .bell { animation: swing 0.3s ease-in-out infinite alternate; }
@keyframes swing { from { rotate: -22deg; } to { rotate: 22deg; } }
