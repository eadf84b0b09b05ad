import test_tabs { BrowserTab, css }
import ../playing { open_at, play, quorum_dial, set_dials, text_of, wait_dial }
import ../rules/moments { first_alarm, tue }

with test_tabs

// A tick before the first alarm, Ida has been shut for hours, Cosmo for two hours and Mabel for 80
// minutes. Basil has been shut for 30 minutes, and Otto for 10.

test "the alarm follows the dials at once" {
  tab = open_at(first_alarm - 1)
  expect text_of(tab, "label span") == "Sounds when 4 clams on duty | have stayed shut for 40 min"
  expect text_of(tab, "#tally") == "Counting: Mabel, Ida and Cosmo"
    and text_of(tab, "#alarm-status") == "Quiet"
  expect tab.count(css(".lamps i")) == 4 and tab.count(css(".lamps .lit")) == 3

  tab.type(wait_dial, "3")
  expect text_of(tab, "#tally") == "Counting: Mabel, Ida, Basil and Cosmo"
  expect text_of(tab, "#alarm-status") == "Sounding"

  tab.type(quorum_dial, "5")
  expect text_of(tab, "#alarm-status") == "Quiet"
  tab.reload()
  expect text_of(tab, "label span") == "Sounds when 5 clams on duty | have stayed shut for 30 min"
}

test "a shut clam stops counting when it's rested" {
  tab = open_at(first_alarm)
  expect text_of(tab, "#alarm-status") == "Sounding"
  tab.click("Rest Ida 12–18")
  expect text_of(tab, "#alarm-status") == "Quiet"
  expect text_of(tab, "#tally") == "Counting: Mabel, Basil and Cosmo"
}

test "a rest that's undone before the clock moves loses nothing" {
  tab = open_at(first_alarm)
  tab.click("Rest Ida 12–18")
  tab.click("Rest Ida 12–18")
  expect text_of(tab, "#tally") == "Counting: Mabel, Ida, Basil and Cosmo"
}

// Otto is the glutton, so his meal keeps him shut throughout.
test "one reading at rest starts a clam's wait afresh" {
  tab = open_at(tue(12, 0))
  tab.click("Feed Otto")
  play(tab, 4)
  expect text_of(tab, "#tally").contains("Otto")
  tab.click("Rest Otto 12–18")
  play(tab, 1)
  tab.click("Rest Otto 12–18")
  for _ in 0..4 {
    expect not text_of(tab, "#tally").contains("Otto")
    play(tab, 1)
  }

  expect text_of(tab, "#tally").contains("Otto")
}

// It's 11:00 on the first day, and four clams that rest until noon have just been fed.
fn fed_at_rest() -> BrowserTab {
  tab = open_at()
  for name in ["Mabel", "Gus"] { tab.click("Rest {name} 06–12") }
  play(tab, 18)
  for name in ["Mabel", "Otto", "Gus", "Basil"] { tab.click("Feed {name}") }
  tab
}

test "a meal at rest doesn't sound the alarm when the shift begins" {
  tab = fed_at_rest()
  play(tab, 6)
  expect text_of(tab, "#clock") == "Tuesday 12:00" and text_of(tab, "#tally") == "Counting: none"
  expect tab.count(css(".lamps .lit")) == 0 and tab.count(css(".station.counting")) == 0

  // The pen still shows the whole closing.
  expect tab.attribute(css("#clam-0 .strip"), "aria-label") == "Mabel's trace, now shut for 1 h"
  play(tab, 12)
  expect text_of(tab, "#clock") == "Tuesday 14:00" and tab.count(css(".entry")) == 0
}

test "a meal that outlasts the rest counts from the start of the shift" {
  tab = fed_at_rest()
  tab.type(wait_dial, "2")
  play(tab, 21)
  expect tab.texts(css(".entry > *")) == [
    "Tue 14:20",
    "That alarm was false. The gate turned away no bad water.",
    "−4",
    "Tue 12:20",
    "Alarm! Mabel, Otto, Gus and Basil stayed shut.",
  ]
  expect text_of(tab, "#trust") == "36"
}

test "the gate stays shut for two hours after the alarm's last tick" {
  tab = open_at(first_alarm)
  play(tab, 1)
  tab.type(quorum_dial, "8")
  play(tab, 10)
  expect text_of(tab, "#alarm-status") == "Flushing the pipe"
    and text_of(tab, "#gate") == "GATE SHUT"
  play(tab, 1)
  expect text_of(tab, "#alarm-status") == "Quiet" and text_of(tab, "#gate") == "GATE OPEN"
}

test "the keeper is warned of a shift with too few on duty" {
  tab = open_at()
  tab.type(quorum_dial, "6")
  expect text_of(tab, "#shortfall") == ""
  tab.click("Rest Otto 00–06")
  tab.click("Rest Otto 18–24")
  expect text_of(tab, "#shortfall") == "It can't sound during 00–06 and 18–24: too few are on duty."
}

test "during All hands, the warning of too few on duty is of what comes after it" {
  tab = open_at()
  tab.type(quorum_dial, "6")
  tab.click("Rest Mabel 06–12")
  tab.click("All hands")
  expect text_of(tab, "#shortfall")
    == "After All hands, it can't sound during 06–12: too few are on duty."
  tab.click("Stand down")
  expect text_of(tab, "#shortfall") == "It can't sound during 06–12: too few are on duty."
}

test "the panel's words fit one clam and the longest wait" {
  tab = open_at()
  set_dials(tab, 1, 9)
  expect tab.attribute(wait_dial, "max") == "9"
  expect text_of(tab, "label span") == "Sounds when 1 clam on duty | has stayed shut for 1 h 30 min"
}
