// How the page as a whole fits a phone and a laptop. test/large_text.py tries other sizes of text.
import test_tabs { BrowserTab, css, open_blank_tab, wait }
import ./playing {
  all_meals, bad_save, lost_save_notice, open_at, open_saved, play, quorum_dial, set_dials,
}
import ./rules/calendar
import ./rules/moments { first_alarm, mon }

with test_tabs

test "a phone opens with Play, All hands and four traces in view" {
  tab = open_blank_tab()
  if each(false, true) { tab.add_touch_screen() }
  tab.resize(360, 740)
  tab.visit("/")
  if each(false, true) { tab.click("All hands") }
  for target in [
    "Play", css(".all-hands"), css(".times"), "Fast", css("#clam-0 .strip"), css("#clam-3 .strip"),
  ] {
    box = tab.bounding_box(target)
    expect 0.0 <= box.x and box.x + box.width <= 360.0
    expect 0.0 <= box.y and box.y + box.height <= 740.0
  }
}

test "the page and its sheets fit a phone" {
  tab = open_at(mon(15, 20, week: 2))
  tab.resize(360, 740)
  expect not tab.overflows_horizontally(css("html"))
  for opener in ["How to play", "Study Cosmo", "Reports"] {
    tab.click(opener)
    expect not tab.overflows_horizontally(css("dialog"))
    tab.click("Close")
  }
}

test "on a phone, a report's Close button stays beside its title" {
  tab = open_at(calendar.week * each(1..=4))
  tab.resize(360, 740)
  (title, close) = (tab.bounding_box(css("dialog h2")), tab.bounding_box("Close"))
  expect title.x + title.width <= close.x and close.y < title.y + title.height
}

fn page_height(tab: BrowserTab) -> F64 { tab.bounding_box(css(".watch")).height }

test "at 1280 by 800 the page fits, with all of the last keeper's note" {
  tab = open_saved(bad_save)
  expect tab.is_visible(lost_save_notice) and page_height(tab) <= 800.0
  (note, log) = (tab.bounding_box(css(".handover")), tab.bounding_box(css(".pages")))
  expect note.y + note.height <= log.y + log.height
}

test "at 1280 by 800 the page fits with a call and every warning, and the call covers no clam" {
  tab = open_at(first_alarm - 1, calls: none)
  tab.click(all_meals)
  for name in ["Mabel", "Ida"] { tab.click("Rest {name} 00–06") }
  tab.click("Play")
  wait(1s)
  expect tab.count(css(".unfed")) == 2 and page_height(tab) <= 800.0
  call = tab.bounding_box(css("#call"))
  expect not tab.bounding_boxes(css(".station, .bell, .cloud")).any(box => box.overlaps(call))

  tab.type(quorum_dial, "8")
  expect tab.is_visible(css("#shortfall")) and page_height(tab) <= 800.0
  expect not tab.overflows_horizontally(css("html"))
}

test "at 1280 by 800 the page fits with All hands, a call, a warning and two clams resting" {
  tab = open_at(calls: none)
  tab.click(all_meals)
  play(tab, 1)
  tab.click("All hands")
  set_dials(tab, 1, 2)
  tab.click("Play")
  wait(1s)
  expect tab.count(css(".excused")) == 2 and page_height(tab) <= 800.0
  call = tab.bounding_box(css("#call"))
  expect not tab.bounding_boxes(css(".station, .bell, .cloud")).any(box => box.overlaps(call))

  tab.type(quorum_dial, "8")
  expect tab.is_visible(css("#shortfall")) and page_height(tab) <= 800.0
}

test "at 1280 by 800 the help fits, down to its buttons" {
  tab = open_at()
  tab.click("How to play")
  (sheet, last) = (tab.bounding_box(css("dialog")), tab.bounding_box("Back to the clams"))
  expect last.y + last.height <= sheet.y + sheet.height <= 800.0
}
