import json
import test_tabs { BrowserTab, css, wait }
import ../playing {
  alarm_for, all_meals, call_text, feed_all, open_at, quorum_dial, saved_text, set_dials,
  start_new_season, text_of,
}
import ../rules/calendar
import ../rules/diaries { all_left_to_porter, diary_at, mabel, otto, pearl }
import ../rules/helpers { just_alarms, just_trouble }
import ../rules/moments { first_alarm, nell_tires, sat, spill_reported, sun, thu }

with test_tabs

// Presses Play, and returns the time at which the clock stopped by itself.
fn next_stop(tab: BrowserTab) -> Text {
  tab.click("Play")
  wait(2m)
  expect text_of(tab, ".play") == "Play"
  text_of(tab, "#clock")
}

fn switches(tab: BrowserTab) -> List<Bool> {
  ["An alarm", "Trouble in town", "A clam in need"].map(label => tab.is_checked(label))
}

test "a new browser is called for everything, at the same times at any pace" {
  set_time_limit(120s)
  tab = open_at(calls: none)
  tab.click(each("Fast", "Slow"))
  expect switches(tab) == [true, true, true] and call_text(tab) == ""
  expect next_stop(tab) == "Tuesday 09:40" and call_text(tab) == "Nell is tired."
  expect next_stop(tab) == "Tuesday 16:50"
  expect call_text(tab) == alarm_for("Mabel, Ida, Basil and Cosmo")
    and tab.count(css(".entry")) == 0
  expect next_stop(tab) == "Wednesday 00:20" and call_text(tab) == "Nell is tired."
  expect tab.texts(css(".entry time")).last() == "Tue 16:50"
  expect next_stop(tab) == "Wednesday 01:00" and call_text(tab) == "Nell and Cosmo are hungry."
  tab.click("Feed Nell")
  expect call_text(tab) == "Cosmo is hungry."
  tab.reload()
  expect text_of(tab, "#clock") == "Wednesday 01:00" and tab.is_visible("Play")
  expect tab.count(css("#call")) == 0
}

test "a call saves the game between the hours, and Play clears it and moves on" {
  tab = open_at(nell_tires - 2, calls: none)
  expect next_stop(tab) == "Tuesday 09:40"
  expect saved_text(tab) == json.encode(diary_at(nell_tires))
  tab.click("Play")
  expect tab.count(css("#call")) == 0
  wait(500ms)
  expect text_of(tab, "#clock") == "Tuesday 09:50" and tab.is_visible("Pause")
}

test "the call for Thursday's alarm says nothing of the spill" {
  tab = open_at(thu(4, 40), all_left_to_porter(), calls: just_alarms)
  expect next_stop(tab) == "Thursday 05:10"
  expect call_text(tab) == alarm_for("Otto, Gus, Basil and Nell")
}

test "an alarm can be called off, or put off, before the town hears it" {
  set_time_limit(120s)
  tab = open_at(sun(14, 0), all_left_to_porter(), calls: just_alarms)
  tab.click("Fast")
  expect next_stop(tab) == "Sunday 14:20"
    and call_text(tab) == alarm_for("Gus, Ida, Basil and Cosmo")
  is_called_off = each(true, false)
  if is_called_off { set_dials(tab, 5, 4) } else { set_dials(tab, 4, 5) }
  expect tab.count(css("#call")) == 0
  if not is_called_off { expect next_stop(tab) == "Sunday 14:30" }
  expect next_stop(tab) == "Monday 00:00"
  expect tab.texts(css(".entry time")).filter(time => time.starts_with("Sun"))
    == (if is_called_off { [] } else { ["Sun 17:40", "Sun 14:30"] })
  expect text_of(tab, "#trust") == (if is_called_off { "52" } else { "48" })
}

test "an alarm's call names the clams that count now, and no order brings it back" {
  tab = open_at(first_alarm - 1, calls: just_alarms)
  expect next_stop(tab) == "Tuesday 16:50"
  tab.type(quorum_dial, "3")
  tab.click("Rest Ida 12–18")
  expect call_text(tab) == alarm_for("Mabel, Basil and Cosmo")
  tab.click("Rest Basil 12–18")
  expect tab.count(css("#call")) == 0
  tab.click("Rest Basil 12–18")
  expect text_of(tab, "#alarm-status") == "Sounding" and tab.count(css("#call")) == 0
}

test "a call tells of bad water in the taps" {
  (now, time, news) = each(
    (spill_reported - 2, "Thursday 07:30", "A spill got into the town's taps."),
    (sat(21, 30), "Saturday 21:50", "A flood got into the town's taps."),
  )
  tab = open_at(now, calls: just_trouble)
  expect next_stop(tab) == time and call_text(tab) == news
  tab.click("Feed Otto")
  expect call_text(tab) == news
}

test "the keeper's own alarm brings no call, but the dry taps that follow do" {
  tab = open_at(sun(23, 0), calls: just_trouble)
  tab.click("An alarm")
  set_dials(tab, 1, 1)
  feed_all(tab)
  tab.click("Fast")
  expect text_of(tab, "#alarm-status") == "Sounding" and next_stop(tab) == "Monday 00:00"
  tab.click("Close")
  expect call_text(tab) == "" and next_stop(tab) == "Monday 11:10"
  expect call_text(tab) == "The gate was shut so long that the town's taps ran dry."
}

test "a call waits behind the week's report, and there's none at the season's end" {
  weeks = each(1, 4)
  tab = open_at(weeks * calendar.week - 2)
  tab.click("An alarm")
  set_dials(tab, 3, 2)
  feed_all(tab)
  expect next_stop(tab) == "Monday 00:00" and tab.has_text(css("dialog"), "Week {weeks} report")
  tab.click("Close")
  wait(5s)
  expect text_of(tab, "#clock") == "Monday 00:00" and text_of(tab, ".play") == "Play"
  if weeks == 1 {
    expect call_text(tab) == alarm_for("Otto, Pearl, Basil and Nell")
  } else {
    expect tab.count(css("#call")) == 0 and text_of(tab, "#trust") == "4"
  }
}

test "the calls outlast a season and a reload, but the meals and the notice don't" {
  tab = open_at(nell_tires - 2, calls: none)
  expect next_stop(tab) == "Tuesday 09:40"
  tab.click("A clam in need")
  tab.click(all_meals)
  expect call_text(tab) == "Nell is tired."
  start_new_season(tab)
  expect switches(tab) == [true, true, false] and tab.count(css("#call")) == 0
  expect tab.count(css(".meals input:checked")) == 0
  tab.click("An alarm")
  tab.reload()
  expect switches(tab) == [false, true, false]
  tab.click("Trouble in town")
  expect switches(tab) == [false, false, false]
}

test "a call has a line for each reason, but one for all the hungry and one for all the tired" {
  reasons: List<CallReason> = [
    :alarm,
    :bad_taps(:muddy),
    :tired(mabel),
    :hungry(otto),
    :tired(otto),
  ]
  expect lines(reasons, [pearl], Muster { shift: :night }) == [
    alarm_for("Pearl"),
    "A flood got into the town's taps.",
    "Otto is hungry.",
    "Mabel and Otto are tired.",
  ]
}
