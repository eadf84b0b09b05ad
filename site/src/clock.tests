// What starts and stops the clock, and how fast it goes.
import json
import test_tabs { BrowserTab, css, open_tab, wait }
import ./playing {
  alarm_for, call_text, feed_all, open_at, play, put_save, quorum_dial, saved_text, set_dials,
  text_of,
}
import ./rules/calendar
import ./rules/diaries { diary_at }
import ./rules/helpers { just_alarms }
import ./rules/moments { first_alarm, nell_tires, spill_reported, thu }

with test_tabs

test "the clock waits for Play, and stops at Pause" {
  tab = open_tab("/")
  wait(5s)
  expect text_of(tab, "#clock") == "Tuesday 08:00" and text_of(tab, "#trust") == "40"
  expect text_of(tab, "#week") == "Week 1 of 4: Settling in"
  play(tab, 7)
  wait(5s)
  expect text_of(tab, "#clock") == "Tuesday 09:10"
}

test "the brisk pace covers an hour in 900 ms" {
  tab = open_at()
  tab.click("Brisk")
  tab.click("Play")
  wait(950ms)
  expect text_of(tab, "#clock") == "Tuesday 09:00"
}

test "the fast pace covers an hour in 300 ms" {
  tab = open_at()
  tab.click("Fast")
  tab.click("Play")
  wait(620ms)
  expect text_of(tab, "#clock") == "Tuesday 10:00"
}

test "hiding the tab pauses the game, and a reload carries on from there" {
  tab = open_at()
  tab.click("Play")
  wait(900ms)
  tab.hide()
  wait(1m)
  tab.show()
  expect text_of(tab, "#clock") == "Tuesday 08:20" and tab.is_visible("Play")
  tab.reload()
  expect text_of(tab, "#clock") == "Tuesday 08:20"
}

test "the clock stands still while the notebook is open, and then carries on" {
  tab = open_at()
  tab.click("Play")
  tab.click("Study Ida")
  wait(1m)
  tab.press("escape")
  wait(900ms)
  expect text_of(tab, "#clock") == "Tuesday 08:20"
}

// Returns 150 ms after Tuesday's alarm has stopped the clock.
fn just_called() -> BrowserTab {
  tab = open_at(first_alarm - 1, calls: just_alarms)
  tab.click("Play")
  wait(550ms)
  tab
}

test "a press meant for Pause, just after a call, doesn't answer it" {
  tab = just_called()
  tab.click("Play")
  wait(250ms)
  tab.press("p")
  wait(2s)
  expect text_of(tab, "#clock") == "Tuesday 16:50" and tab.count(css(".entry")) == 0
  expect call_text(tab) == alarm_for("Mabel, Ida, Basil and Cosmo")
  play(tab, 1)
  expect text_of(tab, ".entry time") == "Tue 16:50" and call_text(tab) == ""
}

type Stop = alarm | quieted_alarm | trouble | need | before_report

// Returns at the moment that a call stops the clock.
fn stopped_by(stop: Stop, pace: Pace) -> BrowserTab {
  now = match stop {
    :alarm | :quieted_alarm => first_alarm - 1
    :trouble => spill_reported - 1
    :need => nell_tires - 1
    :before_report => calendar.week - 2
  }

  tab = open_at(now, calls: none)
  if stop == :before_report {
    set_dials(tab, 3, 2)
    feed_all(tab)
  }

  tab.click(pace.label)
  tab.click("Play")
  wait(pace.tick_time * (if stop == :before_report { 2 } else { 1 }))
  if stop == :before_report { tab.click("Close") }
  expect call_text(tab) != ""
  if stop == :quieted_alarm { set_dials(tab, 5, 4) }
  tab
}

test "after any call, at any pace, Play and P do nothing for just half a second" {
  set_time_limit(120s)
  tab = stopped_by(Stop.all[each(0..Stop.all.size)], Pace.all[each(0..Pace.all.size)])
  before = (tab.screen(), saved_text(tab))
  for i, gap in [0ms, 100ms, 200ms, 190ms] {
    wait(gap)
    if i % 2 == 0 { tab.click("Play") } else { tab.press("p") }
    expect (tab.screen(), saved_text(tab)) == before
  }

  // None of those presses was kept, and none has made the wait longer.
  wait(20ms)
  expect tab.screen() == before.0
  tab.press("p")
  expect text_of(tab, ".play") == "Pause" and call_text(tab) == ""
}

test "the half second after a call outlasts the game that it was for" {
  tab = just_called()
  put_save(tab, json.encode(diary_at(thu(8, 0), seed: 2)))
  wait(100ms)
  tab.click("Play")
  expect text_of(tab, "#clock") == "Thursday 08:00" and text_of(tab, ".play") == "Play"
  wait(300ms)
  tab.click("Play")
  expect text_of(tab, ".play") == "Pause"
}

test "the dials, All hands and Feed work at once after a call" {
  tab = just_called()
  tab.type(quorum_dial, "5")
  expect text_of(tab, "#alarm-status") == "Quiet" and call_text(tab) == ""
  tab.press("a")
  tab.click("Feed Otto")
  expect tab.is_visible("Stand down") and tab.is_disabled("Feed Otto")
}

test "Play works at once after the keeper's own pause" {
  tab = open_at(calls: none)
  play(tab, 1)
  wait(150ms)
  play(tab, 1)
  expect text_of(tab, "#clock") == "Tuesday 08:20"
}
