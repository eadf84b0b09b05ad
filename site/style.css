@import "stet/look";

@palette { color: #14606b; gray: warm }

:root {
  --font-heading: "Iowan Old Style", "Palatino Linotype", Palatino, Georgia, "Liberation Serif", serif;
  --radius: 8px;

  --deep: #0f2b31;
  --mist: #a9c6c6;
  --paper: #fbf5e6;
  --white-paper: #fffdf7;
  --rule: #e3d8bd;
  --ink: #26343a;
  --faint-ink: #675f4d;
  --brass: #e8b955;
  --dark-brass: #b98620;

  --alarm: #bf3524;
  --alarm-glow: #ff5a40;
  --good: #23704f;
  --pale-good: #d5ebdc;
  --caution: #9a5700;
  --pale-caution: #f8e2b4;
  --dark-caution: #7a4500;

  /* These two stand out on a dark ground, in the top bar and the scene. */
  --mint: #7fd6b4;
  --coral: #ffab9b;

  --clear: #6cc3d5;
  --cloudy: #bccfc0;
  --muddy: #96683a;
  --tainted: #9a5bc4;
}

html, body { background: var(--deep); }

.watch {
  --background: var(--paper);
  --popover: var(--paper);
  --card: var(--paper);

  display: grid;
  grid-template-columns: minmax(0, 1fr);
  gap: 8px;
  max-width: 87.5rem;
  margin: 0 auto;
  padding: 8px 16px;
  background: none;
  color: var(--ink);
}

/* Whatever moves from tick to tick glides for this long. These match Pace in clock.stet. */
.pace-slow { --tick: 400ms; }
.pace-brisk { --tick: 150ms; }
.pace-fast { --tick: 50ms; }

/* The water and the rain stand still while the game is paused. */
.watch { --motion: paused; }
.watch.running { --motion: running; }

/* Each clam has a color for its shell, and a darker one for its pen. */
.tint-0 { --shell: #f2c9c4; --pen: #9c3848; }
.tint-1 { --shell: #b9c9e6; --pen: #2f4f8f; }
.tint-2 { --shell: #f8f2e6; --pen: #6b6259; }
.tint-3 { --shell: #e9b878; --pen: #8a4a12; }
.tint-4 { --shell: #d5c0e8; --pen: #663d91; }
.tint-5 { --shell: #bad29a; --pen: #3f6522; }
.tint-6 { --shell: #f5de86; --pen: #7a6208; }
.tint-7 { --shell: #8fa3ad; --pen: #1f3f4c; }

h1, h2, h3 { font-family: var(--font-heading); letter-spacing: 0; }

.desk { display: grid; grid-template-columns: minmax(0, 1fr) 18.5rem; gap: 8px; }
.side-panels { display: grid; grid-template-rows: auto 1fr; gap: 8px; }
.panel { padding: 10px 14px; border-radius: 12px; background: var(--paper); }
.panel h2 { margin: 0; font-size: 1.1rem; }

/*
The layouts, and the sizes at which each begins. Most are measured in text, so that larger text gets
a narrower layout. CSS can't name a size, so each query repeats it and says which layout it's for.
To move one, change it here, and test/layout_sizes.py lists the queries that no longer agree.

By the size of the window:
  sticky-bar       68em 38em       Narrow or short: the top bar stays put, with its notice in it.
  stacked          65.625em        The alarm and the logbook go side by side, above the pens.
  narrow-notebook  50em            The notebook's guesses go under its days.
  phone            40em            The page is one column, as are a report's days.
  tiny-bar         22em            A phone with large text: the top bar takes more rows.
  loose-bar        19em 30em 27em  Very short, or narrow and short: the bar scrolls away after all.

A stacked page scrolls, so sticky-bar has to begin at a width no less than stacked does.

By the width of the pens' panel, which the alarm may be beside:
  two-line-rows    42.5rem         Each trace goes under its clam's controls.
  three-line-rows  19rem           The rota gets a line too, and the call switches one each.

In pixels, since the scene is a picture. With ordinary text, these begin with stacked and phone:
  small-scene      1050px          The bubbles are larger.
  phone-scene      640px           The scene loses its ends and bubbles, and has larger names.
*/
@media (max-width: 65.625em) { /* Layout: stacked */
  .desk { grid-template-columns: minmax(0, 1fr); }
  .side-panels { --log-height: 11rem; grid-template: auto / 1fr 1fr; order: -1; }
}

@media (max-width: 40em) { /* Layout: phone */
  .side-panels { grid-template: auto / minmax(0, 1fr); order: 0; }
  .panel { padding-inline: 10px; }
  .watch { padding: 0 8px 20px; }
}

@media (prefers-reduced-motion: reduce) {
  .watch * { animation: none !important; transition: none !important; }
}
