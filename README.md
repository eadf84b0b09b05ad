# The Clam Watch

The Clam Watch is a game in a web page. Eight clams guard a town's water, and a pen traces each
shell. Clams shut when the water turns bad, but also when they're full, startled or sleepy. You have
four weeks to learn which is which, and to keep floods and spills out of the taps without crying
wolf. You feed the clams, set their daily rota of duty and rest, and choose how many must agree
before the alarm shuts the town's gate. A weekly report shows which clams earned their keep.

## Running it

The game is written in Stet, and drawn in HTML and SVG.

    stet run --watch    # serves it at http://127.0.0.1:8080
    stet prove          # proves the claims
    stet test           # runs the tests, some of them in Chromium
    stet test --scripts # also checks the layouts, which needs Python 3
    stet release        # writes the site to site/dist

## Your first day

Each season deals its own quirks and weather, but these steps go the same way in all of them.

1. Run `stet run --watch`, and open http://127.0.0.1:8080. A new season begins on Tuesday at 08:00,
   with the town's trust at 40.
2. Turn on the switch under the word Porter, which leaves all eight clams' meals to the porter.
3. Press Mabel's name to open her notebook, guess Sleepyhead, and close it. Her row says
   "Sleepyhead?"
4. Press Play, and watch the pens. A line that drops is a shell that has shut. If the porter stops
   the clock with a call, read it, and press Play again.
5. Between 15:00 and 20:00 a flood arrives, and the water turns brown.
6. At midnight, the logbook says that the biologist confirms or rules out Sleepyhead for Mabel.

From there, rest each clam through its nap and before it tires, and press All hands when the river
looks bad. P plays and pauses, A calls all hands or stands them down, 1 to 8 feed, and ? opens the
help, which has more advice.

## The rules that are proved

These hold for every season and any orders, by claims in the files that are named. An order is
anything that you do to the game, such as a meal or a turn of a dial. Time passes in ticks of ten
minutes, and each pen takes one reading a tick.

### Who is on duty

- **The dials, the rota and the Porter switches are as you last set them.** The switches start off
  in every season. An order changes only what it names, except that an edit of the rota also ends
  the protection below. Each shift covers the hours on its label. (watch.stet, works.stet,
  calendar.stet)
- **A clam is on duty or resting as its rota says, except during All hands.** That puts every clam
  but a protected one on duty at once, across shifts and weeks, until two hours after the latest
  press, Stand down or the season's end. It's free, and never changes the rota, which you can edit
  meanwhile. (watch.stet)
- **A porter's meal never leaves a clam full on duty,** so that clam is protected: All hands calls
  it up only when the meal has worn off, for whatever time is left. The protection ends if you edit
  any shift of its rota after the meal, even if you undo that at once. Your own meals never have it.
  (watch.stet)
- **The porter feeds a clam exactly when** it's left to the porter, would accept Feed and has four
  hours of rest ahead, and All hands is off. The meal is like yours, and comes only as the clock
  moves. (porter.stet, works.stet)

### The clams and the water

- **Each clam reacts only to its own needs and to what has reached it.** What it does in a tick
  follows from its own state, whether it's on duty, the time, any passing truck and the water at its
  own berth. It's shut exactly when it's upset by the water, full, asleep or startled. A resting
  clam sits in spring water, and its pen keeps drawing. Only bad water upsets a clam, except that
  cloudy water upsets the fussy one. (works.stet, post.stet, clam.stet)
- **Clams do react.** A truck shuts all but the stoic. A spill shuts any clam that's in it, and so
  does a flood, except for the mudlark. That takes at most 30 minutes, or six readings for the
  stoic, and hunger adds an hour. One that has shut for the water stays shut while that water is on
  it, even if it grows hungry. (post.stet, clam.stet, quirk.stet)
- **Water comes with the current,** which takes a tick from one clam to the next. Each flood, spill
  or spell of cloudy water has left the works before the next comes, and before its week ends.
  (river.stet, almanac.stet)

### The alarm and the town

- **The alarm sounds exactly when** at least the chosen number of on-duty clams have stayed shut, on
  duty, for the chosen wait. The list of clams that count has just those. Resting clams never count,
  and one reading at rest starts a clam's wait afresh, though a rest that's undone before the clock
  moves loses nothing. The alarm follows your orders at once, but the town hears it only when the
  clock moves. (alarm.stet, works.stet, ledger.stet, watch.stet)
- **The gate is shut** while the alarm sounds and for two hours from its last tick, and at no other
  time. That keeps out all the water that was already between the first clam and the gate, but the
  rest of a long flood can still get in. The taps run dry when the gate has been shut for 12 hours.
  (works.stet, ledger.stet)
- **The logbook is true, and leaves nothing out.** From your arrival on, it has an alarm each time
  that the gate shuts, and names only clams that were shut and on duty. It reports each flood and
  spill, and says that one was kept out exactly when none of it reached the town. Trust is the
  running total of the news, held between 0 and 100. (watch.stet, ledger.stet, audit.stet)
- **An alarm is judged once,** when the gate opens or at 23:50 on that week's Sunday, whichever is
  first. It's false exactly when the gate has turned away no bad water by then, and that week's
  report counts it against the clams that raised it and in the closing trust. A gate that stays shut
  into the next week is shut for the same alarm, even if the bell stops and starts. That alarm isn't
  charged again, or forgiven if it then keeps out a flood. (ledger.stet, audit.stet, report.stet)
- **A clam earns its keep exactly when** its warnings outnumber its misses and false alarms
  together. It warns by shutting for the water, and not for a nap or a meal, within an hour of bad
  water reaching its berth. It misses if it's on duty for all of that hour and doesn't. A clam that
  minds that water always warns if it's on duty and isn't hungry for the whole hour. The hour starts
  even if the clam is resting, so one that's called up late may earn nothing. (report.stet)

### The keeper

- **Guesses are marked at midnight,** and the notebook never confirms a wrong quirk or rules out the
  right one. (watch.stet, notebook.stet)
- **The porter calls for just what you've asked,** in the tick that it comes about, unless that's
  the season's last. An order never brings a call, and the game turns out the same whichever calls
  are on. There are three. (calls.stet)
  - *An alarm* has begun to sound after a tick with the gate open. If you quiet it before the clock
    moves, it never shuts the gate, so it isn't logged and costs nothing.
  - *Trouble in town* is the logbook's news of dry taps, or of bad water in them, which comes only
    once that water has been tested.
  - *A clam in need* has just turned hungry or tired. It calls again for that need only after it has
    recovered.
- **An order takes away just those reasons for a call that are no longer true,** and a later order
  doesn't bring them back. Trouble in town has already happened, so it stays. (calls.stet)
- **Starting over always waits for your yes to a question,** whichever button or key asks for it.
  This is the only claim that covers the page. (app.stet)
- **The rules never crash** in starting a season, a tick, an order, the report on a finished week or
  the replay of any save that can be read. (watch.stet, report.stet)

## The rules that are only tested

- **The claims take the game's figures as given.** Floods and spills are bad water, a spill can't be
  seen, and cloudy water is harmless. Water takes two hours from the first clam to the gate, a nap
  drifts by up to 20 minutes, and a leak costs up to 12. Tests also check when and how fast a clam
  gets hungry, tired or sated, and how long an ordinary meal or fright lasts.
- **A season deals each quirk once,** with a fixed amount of weather and traffic. Each flood and
  spill lasts at least an hour, and you never inherit a shut gate.
- **The clock stands still** while the tab is hidden or a sheet is open. The pace makes no
  difference to the game.
- **A call pauses and saves the game.** For half a second of real time after that, Play and P do
  nothing, since that press was meant for Pause. It isn't kept for later, and doesn't lengthen the
  wait. The other controls work at once, and so does Play after a pause of your own.
- **One notice gives all of a call's reasons,** and never reveals an untested spill or an
  unconfirmed quirk. For an alarm, it names the clams that count now. At a week's end, it waits
  until the report is closed. It goes at Play, a reload, a new season or another tab's takeover, but
  not when a call's switch is turned off. Those three switches start on, and belong to the browser
  and not to a season.
- **The game saves itself in the browser,** and a save brings back the very same game. If it can't
  be read, a new season opens with a notice under the clock, which goes at your first order or Play,
  or once the page shows another season. The old text stays until the next save, which copies it to
  the key clam-watch.unread.
- **Only the tab that was last told to play runs the clock.** When another tab saves or starts the
  game, this one stops, closes its sheet and shows that game.
- **"Meet eight new clams" and "New season…" ask the same question.** Cancel or Escape leaves the
  sheet open and the save untouched, and a double click doesn't accept. Nothing else in the tab
  replaces your season.
- **The page says what the rules decide.** A gauge says Hungry or Tired until its clam has
  recovered. A row says if its clam is left to the porter with no rest to be fed in, or if a
  porter's meal is keeping it from All hands. The top Porter switch sets all eight, and is on only
  while they all are. The time under the clock is when All hands will really end, and it can't be
  pressed after the season. A false alarm's entry says "The gate turned away no bad water", and
  nothing of the flume, where there may be some. The report's key explains warnings and misses.
- **Once a guess is confirmed, the chart says why that clam shuts.** So does a bubble in the scene,
  except on an upright phone.
- **Large text fits.** With text of 16 to 24 px, in a window from 360 to 1920 wide, each trace is at
  least 160 px wide. No name, control or notice is cut off, the call covers no control, and nothing
  scrolls sideways. The text keeps its size, so the page takes a narrower layout, and may scroll
  down. In a narrow or short window, the top bar and its notice stay in view.
- **A scroll never gives an order,** even one that starts on a dial, and nor does a touch that only
  stops the page gliding. A tap, a sideways drag, the mouse and the arrow keys set a dial.

The page's tests press the controls, in up to three tabs, and compare what's shown and saved with
the rules' own game. Other tests play whole seasons under random orders, beside a plain account that
shares none of the rules' code. One replays a recorded season, and one sees that care wins and
neglect loses. No rule rests on a check at run time, except that a save is refused if its numbers
are out of range.

## Limits

- A second window can take the game back a little, or drop a press. A running game is saved every
  hour of its time, so an order or Play in another window takes over from up to 50 game minutes
  earlier. No order is lost by that. But if a window finds another's save only as it goes to save,
  it drops the press that it was saving, and doesn't say so. Two saves within a few milliseconds can
  lose an order too, which is why the game isn't saved at every tick.
- With forced colors, the gauges, the key's colors, the lamps and the chosen pace don't show.
- A clam's row doesn't say when All hands has cost it a porter's meal. The clam may have to wait for
  its next rest.
- Where the top bar and its notice would take most of the screen, as with large text on a phone
  that's held sideways, they scroll away with the page.
- Stet's pages are experimental, and this one has only been tried in Chromium.
- The layout is measured in a sample of windows, with whatever fonts the tests find. They count the
  bell's strikes but don't hear its tone, and a touch that stops a glide has only been tried by
  hand.

## The code

**site/src/rules** has the whole game as plain values, with no vars or views. Start at watch.stet. A
game depends only on its seed and your orders, so those are what's saved, and loading replays them.
That means that a change to the rules changes how a saved season turns out. The spec functions,
audit.stet and the tests' plain accounts restate the code on purpose, so keep them independent of
it, with their own figures.

**site/src** holds the page's state. game.stet has the game that's being played, and draws on
saves.stet for storage and other tabs, clock.stet for whether time is running and sheets.stet for
what's open. timekeeper.stet moves the game on, and stops it for the calls in call_switches.stet.

**site/src/views** draws the page, with each view's styles beside it. site/style.css names the
shared colors and lists the layouts.

**The tests** are beside what they test, or in a file that's named for their subject. They share
their helpers: rules/moments.tests names the times, rules/diaries.tests builds games, and
playing.tests drives the page. The scripts in test/ check the list of layouts, and measure the built
page with large text, which a page test can't set.

The page uses Stet's look, icons, dialogs, tabs, tooltips, shortcuts and data table. The recorder
isn't a data table, since its rows are strips of one chart, which have to stay in the order of the
flow. There are no toasts. News goes in the logbook, where it lasts and covers no control, and the
two notices are the look's alert, since the page can't change a toast or take it down at an order.
The three calls are plain switches, not a menu or a popover, so that you can see what's on. The
dials aren't Stet's range slider, which has two thumbs, and is made of the plain sliders that a
scroll turns.
