import test_tabs
import ./playing { open_at, play, text_of }

with test_tabs

test "nothing that can be pressed breaks the page" {
  set_time_limit(120s)
  open_at(each(192, 1005, 4029), calls: none).run_random_steps(40)
}

// bell.tests listens to a stand-in, so this is the one test that's sure to ring the browser's own.
test "an alarm can be played with the bell on, and the choice outlasts a reload" {
  tab = open_at(244)
  tab.click("Unmute the bell")
  tab.reload()
  play(tab, 3)
  expect tab.is_visible("Mute the bell") and text_of(tab, "#alarm-status") == "Sounding"
}
