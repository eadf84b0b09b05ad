import test_tabs { css, wait }
import ./playing { all_meals, open_at, open_diary, play, text_of }
import ./rules/calendar { arrival }
import ./rules/diaries { diary_at }
import ./rules/moments { first_alarm }

with test_tabs

test "nothing that can be pressed breaks the page" {
  set_time_limit(120s)
  open_at(each(arrival, calendar.week - 3, calendar.season - 3), calls: none).run_random_steps(40)
}

// bell.tests listens to a stand-in, so this is the one test that's sure to ring the browser's own.
test "an alarm can be played with the bell on, and the choice outlasts a reload" {
  tab = open_at(first_alarm - 1)
  tab.click("Unmute the bell")
  tab.reload()
  play(tab, 3)
  expect tab.is_visible("Mute the bell") and text_of(tab, "#alarm-status") == "Sounding"
}

// A day takes some seconds to play, so almanac.tests checks the flood's time in many more seasons.
test "the first day goes as README.md says" {
  set_time_limit(120s)
  tab = open_diary(diary_at(arrival, seed: each(1..=4)), calls: none)
  expect text_of(tab, "#clock") == "Tuesday 08:00" and text_of(tab, "#trust") == "40"
  for label in [all_meals, "Study Mabel", "Sleepyhead", "Close"] { tab.click(label) }
  expect text_of(tab, "#clam-0 .who small") == "Sleepyhead?"

  var first_mud: Text? = none
  while text_of(tab, "#clock") != "Wednesday 00:00" {
    if text_of(tab, ".play") == "Play" {
      wait(1s)
      tab.click("Play")
    }

    wait(400ms)
    if first_mud is none and tab.count(css("stop.water-muddy")) > 0 {
      first_mud = text_of(tab, "#clock")
    }
  }

  expect first_mud is some(time) and "Tuesday 15:00" <= time <= "Tuesday 20:00"
  expect tab.is_visible("The biologist confirms Sleepyhead for Mabel.")
    or tab.is_visible("The biologist rules out Sleepyhead for Mabel.")
}
