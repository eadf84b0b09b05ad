import test_tabs { css }
import ../playing { open_at, play, text_of }

with test_tabs

// At tick 244, Ida has been shut for hours, Cosmo for two hours and Mabel for 80 minutes. Basil has
// been shut for 30 minutes, and Otto for 10.

test "the alarm follows the dials at once" {
  tab = open_at(244)
  expect text_of(tab, "label span") == "Sounds when 4 clams on duty | have stayed shut for 40 min"
  expect text_of(tab, "#tally") == "Counting: Mabel, Ida and Cosmo"
    and text_of(tab, "#alarm-status") == "Quiet"
  expect tab.count(css(".lamps i")) == 4 and tab.count(css(".lamps .lit")) == 3

  tab.type("Time they must stay shut", "3")
  expect text_of(tab, "#tally") == "Counting: Mabel, Ida, Basil and Cosmo"
  expect text_of(tab, "#alarm-status") == "Sounding"

  tab.type("Clams that must agree", "5")
  expect text_of(tab, "#alarm-status") == "Quiet"
  tab.reload()
  expect text_of(tab, "label span") == "Sounds when 5 clams on duty | have stayed shut for 30 min"
}

test "a shut clam stops counting when it's rested" {
  tab = open_at(245)
  expect text_of(tab, "#alarm-status") == "Sounding"
  tab.click("Rest Ida 12–18")
  expect text_of(tab, "#alarm-status") == "Quiet"
  expect text_of(tab, "#tally") == "Counting: Mabel, Basil and Cosmo"
}

test "the gate stays shut for two hours after the alarm's last tick" {
  tab = open_at(245)
  play(tab, 1)
  tab.type("Clams that must agree", "8")
  play(tab, 10)
  expect text_of(tab, "#alarm-status") == "Flushing the pipe"
    and text_of(tab, "#gate") == "GATE SHUT"
  play(tab, 1)
  expect text_of(tab, "#alarm-status") == "Quiet" and text_of(tab, "#gate") == "GATE OPEN"
}

test "the keeper is warned of a shift with too few on duty" {
  tab = open_at()
  tab.type("Clams that must agree", "6")
  expect text_of(tab, "#shortfall") == ""
  tab.click("Rest Otto 00–06")
  tab.click("Rest Otto 18–24")
  expect text_of(tab, "#shortfall") == "It can't sound during 00–06 and 18–24: too few are on duty."
}
