# The Clam Watch

A game in a web page. Eight clams guard a town's water, and a pen traces each shell. Clams shut when
the water turns bad, but also when they're full, startled or sleepy. You have four weeks to learn
which is which, and to keep floods and spills out of the taps without crying wolf.

    stet run --watch    # serves it at http://127.0.0.1:8080
    stet prove          # proves the claims
    stet test           # runs the tests, some of them in Chromium
    stet test --scripts # also measures the built page with large text, which needs Python 3
    stet release        # writes the site to site/dist

It's written in Stet, and drawn in HTML and SVG. Stet's pages are experimental, and this one has
only been tried in Chromium.

## How to play

- **Press Play,** and watch the pens. A line that drops is a shell that has shut.
- **Set the alarm:** how many clams must agree, and for how long. It shuts the town's gate.
- **Set the rota,** which repeats daily. Rest each clam through its nap, and before it tires.
- **Press All hands** when the river looks bad. The resting clams stand duty for two hours, or until
  you press Stand down.
- **Feed them,** a few at a time, and early in a rest. A hungry clam is slow to warn, and a full one
  shuts. Or leave their meals to the porter.
- **Answer the porter's calls.** The clock stops for an alarm, trouble in town or a clam in need, so
  you have time to tell a nap from a warning.
- **Press a clam's name** to compare its days and guess its quirk. Once a guess is confirmed, the
  chart says why that clam shuts. The quirks are dealt afresh each season.
- **Read the weekly report,** to see which clams earned their keep.

P plays and pauses, A calls all hands or stands them down, 1 to 8 feed, and ? opens the help. The
game saves itself in the browser, and stands still while its tab is hidden or a sheet is open. Only
the tab that was last told to play runs the clock.

## The rules that it keeps

These are proved, for every season and any orders, by claims in site/src/rules. An order is anything
that you do to the game, such as a meal or a turn of a dial. A tick is ten minutes of its time, and
each pen takes one reading a tick. The proofs cover the game itself, and one rule of the page.

- **The alarm sounds exactly when** at least the chosen number of on-duty clams have stayed shut, on
  duty, for the chosen wait. The list of clams that count has just those clams. (alarm.stet,
  works.stet, ledger.stet)
- **The dials, the rota and the meal switches are as you last set them.** An order changes what it
  names and nothing else, except that editing a clam's rota also lets All hands call it up. Each
  shift covers the hours on its label. (watch.stet, works.stet, calendar.stet)
- **All hands never changes the rota, and one press never lasts more than two hours.** It puts every
  clam on duty until two hours have passed, you stand them down or the season ends. The one
  exception is a clam that's still full from a porter's meal, which keeps to its rota unless you've
  edited that since. At any other time, every clam keeps to its rota. (watch.stet)
- **Resting clams never count,** and nothing that a pen drew at rest ever helps to sound the alarm.
  The logbook names a clam for an alarm only if it was shut and on duty. (alarm.stet, audit.stet)
- **Each clam reacts to its own needs, and to what has reached it.** What it does in a tick follows
  from its own state and rota, All hands, the time, the water at its own berth and whether a truck
  is passing. It's shut exactly when it's upset by the water, full, asleep or startled. It shuts for
  the water only when it's on duty and that water is bad, or is cloudy and the clam is the fussy
  one. (works.stet, post.stet, clam.stet)
- **Clams do react.** A truck shuts all but the stoic. A spill shuts any clam that's in it for two
  hours, and so does a flood, except for the mudlark. That takes at most 30 minutes, unless the clam
  is hungry or is the stoic. One that has shut for the water stays shut while that water is on it.
  (post.stet, clam.stet, quirk.stet)
- **Every clam can warn in time.** When bad water that it minds reaches its berth, a clam earns a
  warning if it's on duty and isn't hungry for all of that first hour. One that comes on duty later,
  as at All hands, may shut too late to earn one. That each flood and spill lasts an hour is only
  tested. (report.stet)
- **Water comes with the current,** and reaches no clam sooner. Each flood, spill or spell of cloudy
  water has left the works before the next comes, and before its week ends. (river.stet,
  almanac.stet)
- **An alarm keeps out the water that's already in the works,** from the first clam to the gate. The
  gate is shut while the alarm sounds and until two hours after its last tick, and at no other time.
  So the rest of a long flood can still get in if the alarm stops early. (works.stet)
- **The logbook is true, and leaves nothing out.** From your arrival on, it has an alarm each time
  that the gate shuts. It calls that alarm false exactly when no bad water has been turned away by
  the time that the gate opens or the week ends. It reports each flood and spill, and says that one
  was kept out exactly when none of it reached the town. Trust is the running total of that news,
  held between 0 and 100. (watch.stet, ledger.stet, audit.stet)
- **A false alarm is charged exactly once, in the week that it sounded.** That week's report counts
  it against the clams that raised it, and has it in the closing trust. (watch.stet, audit.stet,
  report.stet)
- **Guesses are marked at midnight,** and the notebook never confirms a wrong quirk or rules out the
  right one. (watch.stet, notebook.stet)
- **A clam earns its keep exactly when** its warnings outnumber its misses and false alarms
  together. It warns by shutting for the water within an hour of bad water reaching its own berth,
  and misses if it's on duty for all of that hour and doesn't. Counting those is proved too.
  (report.stet)
- **The porter feeds a clam exactly when** it's left to the porter, will eat and has four hours of
  rest ahead, and All hands is off. The meal comes as the clock moves, and is the same as yours.
  (porter.stet, works.stet)
- **A porter's meal never leaves a clam full on duty,** even during All hands, unless you edit that
  clam's rota after the meal. An edit of any shift counts, even one that you undo at once.
  (watch.stet, porter.stet)
- **The porter calls for just what you've asked,** in the tick that it comes about: an alarm,
  trouble in town or a clam in need, as "The porter" defines them below. The game turns out the same
  whichever calls are on. An alarm that you quiet at its call never shuts the gate, and no call
  tells of bad water before it has been tested. An order takes away just the reasons that are no
  longer true, and adds none. Stopping the clock, the half second after that and the notice
  itself are only tested. (calls.stet)
- **The rules never crash** in starting a season, a tick, an order, the report on a finished week or
  the replay of any save that can be read. (watch.stet, report.stet)
- **Starting over always waits for your yes to a question,** whichever button or key asks for it.
  What the question says, that a double click doesn't answer it and that nothing else replaces your
  season are only tested. (site/src/app.stet)

### Where the proofs stop

- **At the page.** No other claim covers game.stet, the bell or the views. Tests press the controls,
  in up to three tabs, and compare the panel and the save with the rules' own game. They also read
  back the traces, gauges, town's pipe, log, report and notices, and count the bell's strikes. None
  hears its tone. Some swipe and tap on a phone's screen, but a touch that stops a glide has only
  been tried by hand. Some measure the layout at 360 by 740 and at 1280 by 800, and
  test/large_text.py does so for each size of text in a sample of windows. They use the fonts that
  they find.
- **At the game's figures.** The claims take these as given, and tests check them: which waters are
  bad, when a clam is hungry, tired or sated, how fast it gets so, the length of an ordinary meal or
  fright, a nap's drift of up to 20 minutes, and what a leak costs, up to 12.
- **At what a seed deals.** How much weather and traffic a season has, that each quirk is dealt
  once, and that you never inherit a shut gate are only tested.
- **At saving.** That a save brings back the very same game is only tested, under random orders,
  and so is that the pace makes no difference. One recorded season also has to turn out as it did
  when it was recorded.

Other tests play whole seasons under random orders, and compare the alarm, the gate, the meals, the
logbook and the reports with a plain account that shares none of their code (season.tests). One more
sees that care wins and neglect loses. No rule rests on a check at run time, except that a save is
refused if its numbers are out of range.

## Where the brief was silent

- Time passes in ticks of ten minutes. Water takes one tick to get from a clam to the next, and two
  hours from the first clam to the gate.
- Muddy floods are bad water, and so are spills, which can't be seen. Cloudy water is harmless.
- A clam is either on duty or resting, so the rota is how you choose whose closing counts.
- A resting clam sits in spring water, and its pen keeps drawing.
- The wait runs only on duty. One reading at rest starts it afresh, whether a change of shift, an
  edit of the rota or All hands brings the clam back. A rest that's undone before the clock moves
  loses nothing.
- The stoic is the slowest clam. It shuts on its sixth reading in a flood or a spill, which is just
  within the report's hour.
- Hunger adds an hour for a clam that hasn't yet shut for the water, but never opens one that has.
- The alarm follows the dials, the rota and All hands at once, even while the game is paused, but
  the town only hears it once the clock moves. The gate stays shut for two hours from the alarm's
  last tick.
- An alarm is judged once, when the gate opens again or its week's last tick passes, whichever is
  first. It's false if the gate has turned away no bad water by then. At a week's end, even the
  season's last, that entry is dated Sunday 23:50. It says "The gate turned away no bad water", and
  nothing of the flume, where there may be some.
- A gate that stays shut into the next week is still shut for the same alarm, even if the bell stops
  and starts. That alarm isn't charged again, or forgiven if the gate then turns away a flood. The
  flood still counts as kept out, and the taps still run dry 12 hours after the gate shut.
- A clam's hour for a warning starts when bad water reaches its berth, even if it's resting then.
  Shutting for a nap or a meal is no warning. One that rests for any of that hour isn't charged with
  a miss. The report's key says so.
- On an upright phone, the scene has no bubbles over known clams. Their traces give the same reason.
- When another tab saves or starts the game, this one stops, closes its sheet and shows that game.
  If it only finds that out as it goes to save, the press that it was saving is dropped.
- If the save can't be read, a new season opens, and a notice under the clock says so. It goes at
  the keeper's first order or Play, or once the page shows another season. The old text stays where
  it is until the next save, which copies it to the key clam-watch.unread.

## The porter

**Meals.** Each clam's switch leaves its meals to the porter, and the one above them sets all eight.
They start off in every season, and are saved with it.

- Each time that the clock is about to move, the porter feeds each such clam that would accept Feed,
  if its rota has it resting for all of the next four hours and All hands is off. That's the longest
  that any clam is full, so a porter's meal never leaves one full on duty, unless you change its
  rota afterward.
- The meal is like one of yours. Nothing is served while the clock stands still.
- A clam that's left to the porter and has no rest in its rota isn't fed, and its row says so.
- The switch for all eight is on only while all eight are.

**Calls.** Three switches say what the porter calls you for. They start on, and belong to the
browser, not to a season. A call pauses and saves the game, and changes nothing else in it.

- *An alarm:* a tick with the gate open has just passed, and the alarm is now sounding. If you quiet
  it by the dials, the rota or Stand down before Play, it's never logged and costs nothing.
- *Trouble in town:* the logbook has just learned of bad water in the taps, or of dry taps.
- *A clam in need:* one has just turned hungry or tired. It doesn't call again for that need until
  it has recovered, which is when its gauge stops saying so.
- Only a passing tick brings a call, and the season's last brings none. At a week's end, the notice
  waits until the report is closed.
- For half a second of real time after any call stops the clock, Play and P do nothing, since that
  press was meant for Pause. It isn't kept for later, and doesn't lengthen the wait. The other
  controls work at once, and so does Play after a pause of your own.
- One notice gives every reason, and never reveals an untested spill or an unconfirmed quirk. For an
  alarm, it names the clams that count now.
- A reason goes when it's no longer true, and doesn't come back if a later order makes it true
  again. Trouble in town has already happened, so it stays. So does a reason whose switch is then
  turned off.
- All the reasons go at Play, a reload or a new season, or when another tab's game takes over.

## All hands

For two hours from the press, across shifts and weeks, clams stand duty when they would have rested.
Stand down ends it at once, and a new All hands gets two full hours. It's free, takes effect even
while paused, and is saved with the season. It isn't a change of rota, and you can edit the rota
meanwhile. A clam that's called up is on duty like any other, so its wait starts afresh after rest.

- **A clam that's full from a porter's meal isn't called up until that wears off,** since a porter's
  meal never leaves a clam full on duty. Its row says so, and it joins for whatever time is left.
  One that you fed yourself, or whose rota you've changed since the meal, is called up at once.
- The porter serves no meals during All hands, since no clam that would eat is resting. Afterward, a
  clam needs four hours of rest ahead as ever, so it may have to wait for its next rest.
- All hands ends with the season, if that comes first, and can't be pressed after it. The time under
  the clock is when it will really end, so a press on the last Sunday at 23:00 gives 00:00.

## The page

- **Large text.** With the browser's text at 16 to 24 px, in a window from 360 to 1920 wide, each
  trace is at least 160 px wide. No name, control or notice is cut off, the call covers no control,
  and nothing scrolls sideways. The text keeps its size, so the page takes a narrower window's
  layout, and may scroll down. In a narrow or short window it scrolls under the top bar and its
  notice, which stay in view. If they'd take most of the screen, as with large text on a phone
  that's held sideways, they scroll away too.
- **A scroll never gives an order,** even one that starts on a dial, and nor does a touch that only
  stops the page gliding. A tap, a sideways drag, the mouse and the arrow keys set a dial.
- **"Meet eight new clams" asks first,** as "New season…" does. Cancel or Escape leaves the report
  open and the save untouched, and a double click doesn't accept.

## A limit

A second window can take the game back a little. A running game is saved every hour of its time, and
an order or Play in another window takes over from that save, up to 50 game minutes earlier. No
order is lost by that. Saving each tick would end it, but two saves within a few milliseconds can
lose an order, and that would happen more often.

## The code

- **site/src/rules** has the whole game as plain values, with no vars or views. Start at watch.stet.
  A game depends only on its seed and your orders, so those are what's saved, and loading replays
  them. The porter's meals follow from those orders, and calls are no part of a game. A change to
  the rules changes how a saved season turns out. audit.stet has only proofs, of what must have
  happened for the logbook to say what it does.
- **site/src/game.stet** holds the game that's being played, and runs its clock.
- **site/src/views** draws it. Each view's styles and tests are beside it. Sizes that depend on text,
  and the widths at which the layout changes, are in rem or em. The scene goes by pixels, since it's
  a picture.
- **test** drives the built page in Chromium, since a page test can't set the size of text.

It uses Stet's look, icons, dialogs, tabs, tooltips, shortcuts and data table. The recorder isn't a
data table, since its rows are strips of one chart, which have to stay in the order of the flow.
There are no toasts, since news goes in the logbook, where it lasts and doesn't cover the controls.
Nor are the porter's call and the notice of an unreadable save toasts, since the page can't change
one or take it down at an order. They're the look's alert. The three calls are plain switches, not a
menu or a popover, so that you can see what's on. The dials aren't Stet's range slider, which has
two thumbs, and is made of the plain sliders that a scroll turns.
