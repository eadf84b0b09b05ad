import test_tabs
import ./playing { open_at, play, text_of }
import ./rules/calendar { arrival }
import ./rules/moments { first_alarm }

with test_tabs

test "nothing that can be pressed breaks the page" {
  set_time_limit(120s)
  open_at(each(arrival, calendar.week - 3, calendar.season - 3), calls: none).run_random_steps(40)
}

// bell.tests listens to a stand-in, so this is the one test that's sure to ring the browser's own.
test "an alarm can be played with the bell on, and the choice outlasts a reload" {
  tab = open_at(first_alarm - 1)
  tab.click("Unmute the bell")
  tab.reload()
  play(tab, 3)
  expect tab.is_visible("Mute the bell") and text_of(tab, "#alarm-status") == "Sounding"
}
