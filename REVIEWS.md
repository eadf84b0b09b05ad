# Reviews

## 2027-01-09, at 5dea436

**No bug was found.** Five gaps that could hurt a keeper are listed below, for the owner to decide.

### What was tried

The built page was driven in Chromium, with its real clock, mouse and keys.

- A whole season at Fast with random orders, guesses and 101 calls. Each of 41 reloads brought back
  the same panel, pens and logbook, and all four reports matched a replay outside the browser.
- All hands against the porter, an edited rota and a flood already in the flume. The keys with Caps
  Lock, Shift and Ctrl, on a slider and behind each sheet. A slider dragged while the clock ran.
- Two windows, with one running at Fast, and with a sheet or the new season's question open in the
  other. Reload and Back while running, full storage, broken saves, and negative and huge seeds.
- Sixteen window sizes from 320 to 1920 wide, with a call showing, and dark mode.
- In the rules alone, 40,000 seeds. None hands the keeper a shut gate.

### For the owner to decide

The cases are in the season of seed 1, with no orders but those given.

1. **A clam that's called up after the mud reaches its berth can lose its warning.** On Tuesday at
   15:50, with mud in the flume, set the dials to 6 clams and press All hands. Pearl isn't hungry,
   shuts within an hour of meeting the mud, and is named in the alarm at 17:20. Week 1's report gives
   her no warning, where a press at 15:20 gives her one. Her hour began at 15:40, while she was in
   spring water. The report's own key says that a clam warns "within an hour of bad water reaching
   it", and README.md called that proved of any such hour on duty. Its rule for the report says "its
   own berth", which is what happens, so the other sentence has been corrected. Should the hour
   start when the clam meets the water?
2. **With the porter on, All hands often leaves clams resting.** On arrival, leave all eight to the
   porter, and press All hands at 08:10. Basil joins at 09:20, and Otto never does. Their rows say
   why, but the ticket has no such exception. With the porter and the first rota, a press as a flood
   reaches Mabel left a clam resting in 160 of 531 floods (seeds 1 to 59). Should All hands come
   before the rule about the porter's meals?
3. **An edit of the rota that's undone still counts as a change.** Go on from case 2 at 08:10, and
   press Otto's 18–24 twice. His rota is as it was and the clock hasn't moved, but he drops into the
   flume, full from the porter's meal, and counts toward the alarm at 08:50. Should a rota that has
   been put back leave him resting?
4. **All hands can cost a clam its day's meal.** On arrival, leave all eight to the porter and press
   All hands. Otto, who is hungry and would have been fed at 08:00, isn't fed until Wednesday at
   06:00, and meets Tuesday's flood hungry. His gauge says Hungry, but nothing says that the porter
   has passed him over. Should his row say so?
5. **An order in a second window can be lost without a word.** With one window running week 4 at
   Fast, 2 of 40 presses of a rota button in another left no order in the save, and the first window
   ran on. README.md allows for this. Should the page say when it drops a press?

## 2027-01-09, second review, at 1cb0528

**One bug was found, in the layout with large text.** None was found in the rules or the saves. Four
more gaps are listed for the owner, and the five above are still open.

### The bug

**With the browser's text set to Very large, the pens' traces shrink to nothing.**

- *Input:* set Chromium's font size to Very large, which is 24 px, and open the page in a window of
  1240 by 800. Any season will do. Headless, put `{"webkit":{"webprefs":{"default_font_size":24}}}`
  in the profile's Default/Preferences.
- *The right answer:* eight traces that can be read, even if the page has to scroll. SPEC.md has "a
  pen tracing each shell's opening", and the game is played by watching them. A narrower window,
  1200 wide, does show them with the same text, at 590 px.
- *What it did:* "The pens" has no traces and no ruler, only eight nibs over the word Energy. Each
  strip is 0 px wide, as it is in windows 768 and 800 wide. At 1280 by 800, a whole day is drawn in
  23 px, against 412 with ordinary text. With Large text, which is 20 px, it's 76 px in a window 768
  wide and 82 px in one 1152 wide. The notebook's traces are still readable.
- *Also with Very large text:* at 1100 by 800, the porter's call for an alarm covers the three paces
  and over half of All hands, so a click on the middle of that button does nothing.

### What was tried

The built page was driven in Chromium, where the first review didn't go.

- The ticket's seven cases, which all came out as written.
- Old saves: 25 seasons of 300 random orders each, in this build and in the one before All hands.
  The logbooks, trust, last day's traces and all four reports were the same.
- The alarm's rule, worked out from the drawn traces and rests alone, at every tick of a season with
  443 random orders. The panel and its list of clams always agreed with it.
- Touch, double clicks and double taps on the sheets' buttons, Escape through two dialogs, sorting a
  report and then changing its week, other keyboard layouts, and the bell with real audio.
- Large text, forced colors, very short windows, and blocked storage, which the page does warn of.
- A save of 20,000 orders, which loads at once and keeps up at Fast, and two windows on a processor
  slowed six times.

### For the owner to decide

The cases are in the season of seed 1, with no orders but those given.

1. **On a phone, scrolling can turn the alarm's dials.** At 360 by 740, play to Tuesday 09:30, and
   scroll with a swipe that starts at the left end of the first dial. The page scrolls, the dial goes
   from 4 clams to 1, and an alarm is logged for Cosmo. There's no call, since an order caused it.
   From the right end, the dial goes to 8, and the alarm can't sound on that rota. Any plain slider
   does this in Chromium, but these two span the screen. Should a scroll leave them alone?
2. **A click meant for the rota can erase a season before its last report is read.** At 1440 by 900,
   let the last Sunday run out, and click Cosmo's 18–24 just after midnight. The report has opened
   with "Meet eight new clams" in that very place, so a new season starts, and the page has no way
   back. That button lies over the rota at six of the seven sizes tried. Should it ask first, as
   "New season…" does?
3. **Pause can answer a call unread.** With calls on, press Pause just after Tuesday's alarm stops
   the clock at 16:50. The button has become Play, so the notice goes, the game runs on and the town
   hears the alarm. That was 150 ms after the call, and a keeper who sees the pens drop may well
   reach for Pause then. Should a press that soon leave the game paused?
4. **With forced colors, as in a high contrast theme, the gauges are blank.** The bars for food and
   energy, the colors in the chart's key and the lit lamps on the alarm's panel don't show. The words
   Hungry and Tired still do, but nothing shows that a clam is getting so. Should the page support
   that setting?

## 2027-01-09, what the owner decided

- **Fixed:** the second review's bug, and its gaps 1 to 3. README.md has the rules.
- **Right as they are:** the first review's gaps 1, 2, 3 and 5. For the first, the report's key has
  new words, and the counting stays.
- **Still open:** the first review's gap 4, a meal that All hands passes over, and the second's gap
  4, forced colors.
