import test_tabs { BrowserTab, css, open_tab, role, wait }
import ../playing { all_meals, feed_all, open_at, play, play_to_report, run_on, set_dials, text_of }
import ../rules/calendar { Tick, arrival }
import ../rules/diaries { all_at, gus, mabel, pearl, played }
import ../rules/moments { fri, mon, sat, sun, thu, tue, wed }
import ../rules/watch { Order }

with test_tabs

test "the week ends with a report, and the clock waits for the keeper" {
  tab = open_at(calendar.week - 2)
  expect not tab.is_visible("Reports")
  tab.click("Play")
  wait(1m)
  expect tab.is_visible("Week 1 report: Settling in")
  expect text_of(tab, "#summary")
    == "0 of 8 clams earned their keep. The town's trust went from 40 to 22."
  expect text_of(tab, ".days li > *")
    == "Mon | Tue | Flood kept out | Wed | Thu | Spill got in | Fri | Sat | Flood got in | Sun | False alarm"
  expect text_of(tab, "tbody td:nth-child(5)") == "0 | 0 | 0 | 1 | 1 | 1 | 0 | 1"
  expect text_of(tab, "#outlook b") == "Week 2: Roadworks."

  tab.click("Back to the clams")
  wait(1m)
  expect text_of(tab, "#clock") == "Monday 00:00"
    and text_of(tab, "#week") == "Week 2 of 4: Roadworks"
  play(tab, 1)
  expect text_of(tab, "#clock") == "Monday 00:10" and tab.is_visible("Reports")
}

test "the report's table has each clam's own record" {
  // Mabel is kept fed, and is resting when the spill comes. Gus gets afternoons off from Tuesday.
  tab = open_at(calendar.week, [
    (arrival, :rest(gus, :afternoon, true)),
    (wed(2, 0), :feed(mabel)),
    (fri(4, 0), :feed(mabel)),
  ])
  expect text_of(tab, "tbody tr:nth-child(1) td") == "Mabel | 126 | 2 | 0 | 0 | Earned its keep"
  expect text_of(tab, "tbody tr:nth-child(4) td") == "Gus | 90 | 0 | 1 | 0 | Let it pass"
  expect text_of(tab, "#summary b:first-child") == "1 of 8 clams"
}

// Pearl is the stoic. She's put on duty for Tuesday's flood, which reaches her at 15:40.
fn pearl_kept_until(now: Int) -> List<(Tick, Order)> {
  rota = all_at(arrival, [:rest(pearl, :night, true), :rest(pearl, :afternoon, false)])
  meals = [thu(0, 0), sat(0, 0)].filter(at => at <= now).flat_map(at => all_at(at, [:feed(pearl)]))
  rota + meals
}

test "the stoic shuts as its hour in a flood ends" {
  tab = open_at(tue(16, 30), pearl_kept_until(tue(16, 30)))
  expect text_of(tab, "#clock") == "Tuesday 16:30"
  expect tab.attribute(css("#clam-2 .strip"), "aria-label") == "Pearl's trace, now open"
  play(tab, 1)
  expect tab.attribute(css("#clam-2 .strip"), "aria-label") == "Pearl's trace, now shut for 10 min"
  post = played(tue(16, 40), pearl_kept_until(tue(16, 40))).works.posts[pearl]
  expect post.trace[tue(16, 30)].shell == :shut(:water)
}

test "a stoic that's well kept earns its keep" {
  tab = open_at(calendar.week, pearl_kept_until(calendar.week))

  // The change of rota leaves her no rest on Tuesday.
  expect text_of(tab, "tbody tr:nth-child(3) td") == "Pearl | 132 | 2 | 0 | 0 | Earned its keep"
}

test "the report's key doesn't promise a warning to a clam that's called up late" {
  orders = all_at(tue(15, 50), [:set_dials(6, 4), :all_hands])
  expect played(calendar.week, orders).works.posts[pearl].trace[tue(16, 40)].shell == :shut(:water)

  tab = open_at(calendar.week, orders)
  expect text_of(tab, "tbody tr:nth-child(3) td") == "Pearl | 128 | 0 | 1 | 0 | Let it pass"
  expect text_of(tab, ".key")
    == "A clam warns by shutting for the water, not for a nap or a meal, within an hour of bad water reaching its berth. "
      + "It misses if it's on duty for all of that hour and doesn't. "
      + "It earns its keep with more warnings than misses and false alarms together."
}

// At 23:00 on a Sunday, the keeper sets the dials and feeds all eight.
fn sunday_supper(week: Int, quorum: Int, wait: Int) -> BrowserTab {
  tab = open_at(sun(23, 0, week: week))
  set_dials(tab, quorum, wait)
  feed_all(tab)
  tab
}

// The logbook's latest entries, newest first.
fn latest(tab: BrowserTab, count: Int) -> List<Text> {
  (times, news) = (tab.texts(css(".entry time")), tab.texts(css(".entry span")))
  List.filled_by(count, i => "{times[i]} {news[i]}")
}

test "a false alarm late on Sunday is in that week's report, and not in the next" {
  tab = sunday_supper(1, 3, 2)
  expect text_of(tab, "#trust") == "22"
  play(tab, 4)
  set_dials(tab, 8, 9)
  play_to_report(tab)
  expect text_of(tab, ".days li:last-child > *") == "Sun | False alarm | False alarm"
  expect text_of(tab, "#summary b:last-child") == "18"
  expect text_of(tab, "tbody td:nth-child(5)") == "1 | 1 | 1 | 1 | 2 | 2 | 1 | 1"

  tab.click("Back to the clams")
  play(tab, 8)
  expect text_of(tab, "#gate") == "GATE SHUT"
  play(tab, 1)
  expect text_of(tab, "#clock") == "Monday 01:30" and text_of(tab, "#gate") == "GATE OPEN"
  play(tab, 1)
  expect latest(tab, 2) == [
    "Sun 23:50 That alarm was false. The gate turned away no bad water.",
    "Sun 23:20 Alarm! Mabel, Otto, Pearl, Ida, Basil and Nell stayed shut.",
  ]

  later = run_on(tab, 2 * calendar.week)
  expect later.is_visible("Week 2 report: Roadworks")
  expect text_of(later, "tbody td:nth-child(5)") == "0 | 0 | 0 | 0 | 0 | 0 | 0 | 0"
}

test "a false alarm isn't forgiven when the gate goes on to keep out Monday's flood" {
  tab = sunday_supper(1, 1, 1)
  expect text_of(tab, "#gate") == "GATE SHUT"
  later = run_on(tab, mon(17, 10, week: 2))
  expect latest(later, 4) == [
    "Mon 17:10 A flood went by, and not a drop reached the town.",
    "Mon 11:00 The gate has been shut so long that the taps are dry.",
    "Sun 23:50 That alarm was false. The gate turned away no bad water.",
    "Sun 23:00 Alarm! Nell stayed shut.",
  ]
  expect text_of(later, "#trust") == "12"
}

test "a false alarm on the last Sunday isn't free" {
  tab = sunday_supper(4, 3, 2)
  expect text_of(tab, "#trust") == "4"
  play_to_report(tab)
  expect tab.is_visible("Week 4 report: The old dye works")
  expect tab.texts(css(".days li:last-child > *")).last() == "False alarm"
  expect text_of(tab, "#summary b:last-child") == "0" and text_of(tab, "#trust") == "0"
  expect tab.texts(css(".entry time"))[..2] == ["Sun 23:50", "Sun 23:20"]
}

test "an earlier report can be read again" {
  tab = open_at(mon(14, 0, week: 3))
  tab.click("Reports")
  expect tab.is_visible("Week 2 report: Roadworks")
  tab.click(role(:tab, "Week 1"))
  expect text_of(tab, "#summary b") == "0 of 8 clams | 22"
    and tab.count(css(".portrait small")) == 0
}

test "the last report tells every quirk, and leads to a new season in every tab" {
  tab = open_at(calendar.season - 1)
  tab.click("Play")
  wait(1s)
  other = open_tab("/")
  expect text_of(other, "#outlook")
    == "The season is over. The town orders a machine. The clams retire to a pond."
  expect text_of(tab, ".portrait small")
    == "Wakeful | Glutton | Stoic | Mudlark | Sleepyhead | Fussy | Delicate | Jumpy"

  tab.click("Close")
  expect text_of(tab, "#week") == "The season is over"
  expect tab.is_disabled("Play") and tab.is_disabled("Feed Otto")
  tab.click("Reports")
  tab.click("Meet eight new clams")
  tab.click("Start over")
  wait(1s)
  expect text_of(tab, "#clock") == "Tuesday 08:00" and text_of(tab, "#trust") == "40"
  expect text_of(other, "#clock") == "Tuesday 08:00" and other.count(css("dialog")) == 0
}

test "the last report's verdict follows the town's trust" {
  (ticks, trust, verdict) = each(
    (5, "84", "The town drinks your health, straight from the tap."),
    (6, "76", "The town asks you to stay on for another season."),
    (4, "36", "The town keeps the clams, and a few bottles in the cellar."),
  )
  tab = open_at()
  tab.click(all_meals)
  set_dials(tab, 4, ticks)
  ended = run_on(tab, calendar.season)
  expect text_of(ended, "#trust") == trust
  expect text_of(ended, "#outlook") == "The season is over. {verdict}"
}
