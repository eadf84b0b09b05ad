# Reviews

## 2027-01-09, at 5dea436

**No bug was found.** Five gaps that could hurt a keeper are listed below, for the owner to decide.

### What was tried

The built page was driven in Chromium, with its real clock, mouse and keys.

- A whole season at Fast with random orders, guesses and 101 calls. Each of 41 reloads brought back
  the same panel, pens and logbook, and all four reports matched a replay outside the browser.
- All hands against the porter, an edited rota and a flood already in the flume. The keys with Caps
  Lock, Shift and Ctrl, on a slider and behind each sheet. A slider dragged while the clock ran.
- Two windows, with one running at Fast, and with a sheet or the new season's question open in the
  other. Reload and Back while running, full storage, broken saves, and negative and huge seeds.
- Sixteen window sizes from 320 to 1920 wide, with a call showing, and dark mode.
- In the rules alone, 40,000 seeds. None hands the keeper a shut gate.

### For the owner to decide

The cases are in the season of seed 1, with no orders but those given.

1. **A clam that's called up after the mud reaches its berth can lose its warning.** On Tuesday at
   15:50, with mud in the flume, set the dials to 6 clams and press All hands. Pearl isn't hungry,
   shuts within an hour of meeting the mud, and is named in the alarm at 17:20. Week 1's report gives
   her no warning, where a press at 15:20 gives her one. Her hour began at 15:40, while she was in
   spring water. The report's own key says that a clam warns "within an hour of bad water reaching
   it", and README.md called that proved of any such hour on duty. Its rule for the report says "its
   own berth", which is what happens, so the other sentence has been corrected. Should the hour
   start when the clam meets the water?
2. **With the porter on, All hands often leaves clams resting.** On arrival, leave all eight to the
   porter, and press All hands at 08:10. Basil joins at 09:20, and Otto never does. Their rows say
   why, but the ticket has no such exception. With the porter and the first rota, a press as a flood
   reaches Mabel left a clam resting in 160 of 531 floods (seeds 1 to 59). Should All hands come
   before the rule about the porter's meals?
3. **An edit of the rota that's undone still counts as a change.** Go on from case 2 at 08:10, and
   press Otto's 18–24 twice. His rota is as it was and the clock hasn't moved, but he drops into the
   flume, full from the porter's meal, and counts toward the alarm at 08:50. Should a rota that has
   been put back leave him resting?
4. **All hands can cost a clam its day's meal.** On arrival, leave all eight to the porter and press
   All hands. Otto, who is hungry and would have been fed at 08:00, isn't fed until Wednesday at
   06:00, and meets Tuesday's flood hungry. His gauge says Hungry, but nothing says that the porter
   has passed him over. Should his row say so?
5. **An order in a second window can be lost without a word.** With one window running week 4 at
   Fast, 2 of 40 presses of a rota button in another left no order in the save, and the first window
   ran on. README.md allows for this. Should the page say when it drops a press?
