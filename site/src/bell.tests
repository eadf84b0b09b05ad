import test_tabs { BrowserTab, wait }
import ./playing { open_at, quorum_dial, text_of }
import ./rules/moments { first_alarm }

shared type QuietBell {}

QuietBell is Bell {
  fn wake(self) {}

  fn strike(self) {}
}

with test_tabs, Bell = QuietBell {}

fn strikes_during(time: Duration) -> Int {
  before = Bell.strike.calls.size
  wait(time)
  Bell.strike.calls.size - before
}

fn unmuted_at(now: Int) -> BrowserTab {
  tab = open_at(now)
  tab.click("Unmute the bell")
  tab
}

test "the bell starts with the alarm, and is silent while the pipe is flushed" {
  tab = unmuted_at(first_alarm - 2)
  tab.click("Play")
  expect strikes_during(700ms) == 0 and text_of(tab, "#alarm-status") == "Quiet"
  expect strikes_during(800ms) == 2 and text_of(tab, "#alarm-status") == "Sounding"
  tab.type(quorum_dial, "8")
  expect strikes_during(2s) == 0 and text_of(tab, "#alarm-status") == "Flushing the pipe"
}

test "a pause, a sheet or the mute button silences the bell, though the alarm still sounds" {
  tab = unmuted_at(first_alarm)
  expect strikes_during(2s) == 0
  tab.click("Play")
  expect strikes_during(700ms) > 0
  tab.click(each("Pause", "How to play", "Mute the bell"))
  expect strikes_during(2s) == 0 and text_of(tab, "#alarm-status") == "Sounding"
}

test "the browser is asked for sound by a press, and only with the bell on" {
  tab = open_at()
  tab.click("Play")
  expect Bell.wake.calls.size == 0
  tab.click("Unmute the bell")
  expect Bell.wake.calls.size == 1
  tab.reload()
  tab.click("Play")
  expect Bell.wake.calls.size == 2
}
