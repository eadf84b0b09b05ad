// Starting over, from the help or from the last report.
import json
import test_tabs { BrowserTab, css, wait }
import ./playing { open_at, play_to_report, saved_text, text_of }
import ./rules/calendar
import ./rules/diaries { diary_at }
import ./rules/moments { thu }

with test_tabs

test "starting over asks first" {
  tab = open_at(thu(8, 0))
  tab.click("How to play")
  tab.click("New season…")
  tab.click("Cancel")
  expect text_of(tab, "#clock") == "Thursday 08:00"
  tab.click("New season…")
  tab.click("Start over")
  tab.reload()
  expect text_of(tab, "#clock") == "Tuesday 08:00" and tab.count(css(".entry")) == 0
}

fn finish_season() -> BrowserTab {
  tab = open_at(calendar.season - 1)
  tab.resize(1440, 900)
  play_to_report(tab)
  tab
}

fn expect_last_report(tab: BrowserTab) {
  expect tab.is_visible("Week 4 report: The old dye works")
  expect tab.has_text(css("#summary"), "The town's trust went from 0 to 4.")
  expect saved_text(tab) == json.encode(diary_at(calendar.season))
}

test "meeting new clams asks first, and declining leaves the report and the save" {
  tab = finish_season()
  tab.click("Meet eight new clams")
  expect tab.is_visible("Start a new season?")
  if each(true, false) { tab.click("Cancel") } else { tab.press("escape") }
  expect not tab.is_visible("Start a new season?")
  expect_last_report(tab)
  tab.reload()
  expect_last_report(tab)
}

test "a double click on meeting new clams doesn't accept the question" {
  tab = finish_season()
  tab.double_click("Meet eight new clams")
  wait(1s)
  expect_last_report(tab)
}

test "a double click doesn't accept a new season even when Start over comes up under the pointer" {
  tab = finish_season()
  tab.resize(600, 200)
  tab.scroll_by(css("dialog"), 0.0, 9000.0)
  tab.click("Meet eight new clams")
  (button, accept) = (tab.bounding_box(css(".next button")), tab.bounding_box("Start over"))
  expect button.overlaps(accept)
  tab.press("escape")
  wait(1s)

  (x, y) = (max(accept.x - button.x, 0.0) + 4.0, max(accept.y - button.y, 0.0) + 4.0)
  tab.point_at("Meet eight new clams", x, y)
  tab.double_click("Meet eight new clams")
  wait(1s)
  expect tab.is_visible("Start a new season?")
  expect_last_report(tab)
}
