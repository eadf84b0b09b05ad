// All hands, as it's pressed and shown on the page.
import json
import test_tabs { BrowserTab, css, wait }
import ./clock { Pace }
import ./playing { open_at, play, run_on, saved_text, set_dials, start_new_season, text_of }
import ./rules/calendar
import ./rules/diaries { diary_at }
import ./rules/helpers { just_alarms }
import ./rules/moments { tue }

with test_tabs

fn resting(tab: BrowserTab) -> Text { text_of(tab, ".station.resting .name") }

fn all_hands(tab: BrowserTab) -> (Text, Text) {
  (text_of(tab, ".all-hands"), text_of(tab, "#all-hands-end"))
}

fn until(time: Str) -> (Text, Text) { ("Stand down", "All hands until {time}") }

const off: (Text, Text) = ("All hands", "")

// Brings the saved game to the end of week 1 with no more orders, and reads the report.
fn hours_in_week_1(tab: BrowserTab) -> Text {
  text_of(run_on(tab, calendar.week), "tbody td:nth-child(2)")
}

test "All hands puts the resting clams in the flume at once, for two hours" {
  tab = open_at()
  expect all_hands(tab) == off and resting(tab) == "Otto | Basil"
  tab.click("All hands")
  expect all_hands(tab) == until("10:00") and resting(tab) == ""
  play(tab, 6)
  tab.reload()
  play(tab, 5)
  expect all_hands(tab) == until("10:00") and resting(tab) == ""
  expect text_of(tab, "#clam-1 .rota button") == "duty | rest | duty | duty"
  expect text_of(tab, "#clam-5 .rota button") == "duty | rest | duty | duty"

  play(tab, 1)
  expect text_of(tab, "#clock") == "Tuesday 10:00"
  expect all_hands(tab) == off and resting(tab) == "Otto | Basil"

  // Otto's pen has yesterday's rest, and two bands for today's with All hands between them.
  play(tab, 1)
  expect tab.count(css("#clam-1 .rest")) == 3
  expect hours_in_week_1(tab) == "126 | 128 | 126 | 126 | 126 | 128 | 126 | 126"
}

test "A calls all hands, who stay through a change of shift" {
  tab = open_at(tue(11, 0))
  tab.press("a")
  play(tab, 11)
  expect all_hands(tab) == until("13:00") and resting(tab) == ""
  play(tab, 1)
  expect resting(tab) == "Pearl | Nell"
  expect hours_in_week_1(tab) == "126 | 127 | 127 | 126 | 126 | 127 | 127 | 126"
}

test "Stand down or A ends All hands at once, and the next press gets two full hours" {
  tab = open_at()
  tab.click("All hands")
  play(tab, 3)
  if each(true, false) { tab.click("Stand down") } else { tab.press("a") }
  expect all_hands(tab) == off and resting(tab) == "Otto | Basil"
  play(tab, 3)
  tab.click("All hands")
  expect all_hands(tab) == until("11:00") and resting(tab) == ""
}

test "pressing All hands while the clock runs gives the same season at any pace" {
  pace = Pace.all[each(0..Pace.all.size)]
  tab = open_at()
  tab.click(pace.label)
  tab.click("Play")
  wait(pace.tick_time * 2 + 20ms)
  tab.click("All hands")
  expect all_hands(tab) == until("10:20")
  wait(pace.tick_time * 12)
  tab.click("Pause")
  expect all_hands(tab) == off
  expect saved_text(tab) == json.encode(diary_at(tue(10, 20), [(tue(8, 20), :all_hands)]))
}

test "called-up clams count after the wait, and Stand down quiets their alarm" {
  tab = open_at(calls: just_alarms)
  for name in ["Otto", "Basil"] { tab.click("Feed {name}") }
  set_dials(tab, 2, 3)
  play(tab, 3)
  tab.click("All hands")
  tab.click("Play")
  wait(1m)
  expect text_of(tab, "#clock") == "Tuesday 09:00"
  expect text_of(tab, "#call li")
    == "The alarm is sounding for Otto, Basil and Cosmo. The town hears it when you press Play. "
      + "To call it off, quiet it first with the dials, or with Stand down and the rota."

  stands_down = each(true, false)
  if stands_down { tab.click("Stand down") }
  expect tab.is_visible(css("#call")) == not stands_down
  play(tab, 21)
  expect text_of(tab, "#clock") == "Tuesday 12:30"
  expect text_of(tab, ".entry time") == (if stands_down { "" } else { "Tue 12:20 | Tue 09:00" })
  expect text_of(tab, "#trust") == (if stands_down { "40" } else { "36" })
}

test "the rota can be edited during All hands, and is followed afterward" {
  tab = open_at()
  tab.click("All hands")
  play(tab, 3)
  tab.click("Rest Mabel 06–12")
  expect text_of(tab, "#clam-0 .rota button") == "rest | rest | duty | duty" and resting(tab) == ""
  play(tab, 9)
  expect resting(tab) == "Mabel | Otto | Basil"
}

test "All hands outlasts the week's report, but not a new season" {
  tab = open_at(calendar.week - 6)
  tab.click("All hands")
  tab.click("Play")
  wait(1m)
  expect text_of(tab, "tbody td:nth-child(2)") == "126 | 126 | 126 | 127 | 126 | 126 | 126 | 127"
  tab.click("Close")
  expect all_hands(tab) == until("01:00") and resting(tab) == ""
  if each(true, false) {
    play(tab, 6)
    expect resting(tab) == "Mabel | Ida"
  } else {
    start_new_season(tab)
  }

  expect all_hands(tab) == off
}

test "All hands ends with the season, and can't be pressed after that" {
  tab = open_at(calendar.season - 6)
  tab.click("All hands")
  expect all_hands(tab) == until("00:00")
  tab.click("Play")
  wait(1m)
  tab.click("Close")
  saved = saved_text(tab)
  tab.press("a")
  expect all_hands(tab) == off and tab.is_disabled("All hands")
  expect saved_text(tab) == saved
}
