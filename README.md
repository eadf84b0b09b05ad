# The Clam Watch

A game in a web page. Eight clams guard a town's water, and a pen traces each shell. Clams shut when
the water turns bad, but also when they're full, startled or sleepy. You have four weeks to learn
which is which, and to keep floods and spills out of the taps without crying wolf.

    stet run --watch    # serves it at http://127.0.0.1:8080
    stet prove          # proves the claims
    stet test           # runs the tests, some of them in Chromium
    stet release        # writes the site to site/dist

It's written in Stet, and drawn in HTML and SVG. Stet's pages are experimental, and this one has
only been tried in Chromium.

## How to play

- **Press Play,** and watch the pens. A line that drops is a shell that has shut.
- **Set the alarm:** how many clams must agree, and for how long. It shuts the town's gate.
- **Set the rota,** which repeats daily. Rest each clam through its nap, and before it tires.
- **Feed them,** a few at a time. A hungry clam is slow to warn, and a full one shuts.
- **Press a clam's name** to compare its days and guess its quirk. Once a guess is confirmed, the
  chart says why that clam shuts. The quirks are dealt afresh each season.
- **Read the weekly report,** to see which clams earned their keep.

P plays and pauses, 1 to 8 feed, and ? opens the help. The game saves itself in the browser, and
stands still while its tab is hidden or a sheet is open. Only one tab runs the clock at a time.

## The rules that it keeps

These are proved, for every input, by claims in site/src/rules.

- **The alarm sounds exactly when** the chosen number of on-duty clams, or more, have been shut for
  each of their pens' latest readings, as far back as the chosen wait. (alarm.stet, works.stet)
- **Resting clams never count.** Swap them for any other resting clams, and the alarm does the same.
  (alarm.stet)
- **Each clam reacts to its own needs, and to what has reached it.** What it does in a tick follows
  from its own state and rota, the time, the water at its own berth and whether a truck is passing.
  No water gets to a berth before the current has carried it there. A clam shuts for the water only
  when it's on duty and that water is bad, or is cloudy and the clam is the fussy one. (works.stet,
  river.stet, post.stet, clam.stet)
- **An alarm protects the town.** None of the water that was between the first clam and the gate
  just before it sounded is sent on to the town. (works.stet)
- **A clam earns its keep exactly when** its warnings outnumber its misses and false alarms
  together. Counting those is only tested. (report.stet)

All the rest is only tested. That includes which shift a time belongs to, the length of each nap,
meal and fright, the weather, the town's trust, saving, and all that the page draws. The page's
tests read back its traces, gauges, log and report. Others compare the alarm and the gate with a
plain tally under random orders, and play whole seasons to see that care wins and neglect loses. No
test listens to the bell.

## Where the brief was silent

- Time passes in ticks of ten minutes. Water takes one tick to get from a clam to the next, and two
  hours from the first clam to the gate.
- Muddy floods are bad water, and so are spills, which can't be seen. Cloudy water is harmless.
- A clam is either on duty or resting, so the rota is how you choose whose closing counts.
- A resting clam sits in spring water, and its pen keeps drawing. If it comes on duty already shut,
  the time that it has been shut counts at once.
- The alarm follows the dials and the rota at once, even while the game is paused, but the town only
  hears it once the clock moves. The gate stays shut for two hours from the alarm's last tick.
- An alarm is false if the gate turned away no bad water before it opened again.

## The code

- **site/src/rules** has the whole game as plain values, with no vars or views. Start at watch.stet.
  A game depends only on its seed and your orders, so those are what's saved, and loading replays
  them. A change to the rules therefore changes how a saved season turns out.
- **site/src/game.stet** holds the game that's being played, and runs its clock.
- **site/src/views** draws it. Each view's styles and tests are beside it.

It uses Stet's look, icons, dialogs, tabs, tooltips, shortcuts and data table. The recorder isn't a
data table, since its rows are strips of one chart, which have to stay in the order of the flow.
There are no toasts, since news goes in the logbook, where it lasts and doesn't cover the controls.
