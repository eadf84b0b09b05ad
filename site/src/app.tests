import test_tabs { BrowserTab, css, open_blank_tab, open_tab, wait }
import ./playing {
  all_meals, bad_save, lost_save_notice, open_at, open_saved, play, put_save, quorum_dial,
  saved_text, set_dials, text_of,
}

with test_tabs

test "the clock waits for Play, and stops at Pause" {
  tab = open_tab("/")
  wait(5s)
  expect text_of(tab, "#clock") == "Tuesday 08:00" and text_of(tab, "#trust") == "40"
  expect text_of(tab, "#week") == "Week 1 of 4: Settling in"
  play(tab, 7)
  wait(5s)
  expect text_of(tab, "#clock") == "Tuesday 09:10"
}

test "the fast pace covers an hour in 300 ms" {
  tab = open_at()
  tab.click("Fast")
  tab.click("Play")
  wait(620ms)
  expect text_of(tab, "#clock") == "Tuesday 10:00"
}

test "hiding the tab pauses the game, and a reload carries on from there" {
  tab = open_at()
  tab.click("Play")
  wait(900ms)
  tab.hide()
  wait(1m)
  tab.show()
  expect text_of(tab, "#clock") == "Tuesday 08:20" and tab.is_visible("Play")
  tab.reload()
  expect text_of(tab, "#clock") == "Tuesday 08:20"
}

test "when two tabs are told to play, the later one keeps the watch" {
  first = open_at()
  second = open_tab("/")
  first.click("Play")
  wait(2500ms)
  play(second, 3)
  wait(5s)
  expect first.is_visible("Play")
  expect text_of(first, "#clock") == "Tuesday 09:30"
    and text_of(second, "#clock") == "Tuesday 09:30"
}

test "Play in a second tab stops the first at once, and goes on past the hour" {
  first = open_at()
  second = open_tab("/")
  first.click("Play")
  wait(900ms)
  second.click("Play")
  wait(100ms)
  expect first.is_visible("Play")
  wait(3200ms)
  expect second.is_visible("Pause") and text_of(second, "#clock") == "Tuesday 09:20"
}

test "a reload on the first visit keeps the clams that were being studied" {
  tab = open_tab("/")
  line = tab.attribute(css("#clam-0 polyline"), "points")
  tab.click("Study Mabel")
  tab.reload()
  expect tab.attribute(css("#clam-0 polyline"), "points") == line
}

test "a saved game that can't be read gives way to a new one" {
  text = each(bad_save, `{"seed":1,"now":2`)
  tab = open_saved(text)
  expect text_of(tab, "#clock") == "Tuesday 08:00" and tab.is_visible(lost_save_notice)
  expect saved_text(tab) == text
}

test "the notice stays until the first order or Play, and the old text outlasts it" {
  tab = open_saved(bad_save)
  for label in ["Fast", "How to play", "Close", "Study Otto", "Close"] { tab.click(label) }
  tab.hide()
  wait(1m)
  tab.show()
  expect tab.is_visible(lost_save_notice) and saved_text(tab) == bad_save

  tab.click(each("Play", "Rest Otto 00–06"))
  expect not tab.is_visible(lost_save_notice)
    and tab.stored(:local, "clam-watch.unread") == bad_save
  tab.reload()
  expect not tab.is_visible(lost_save_notice)
}

test "the notice goes even if there's no room to save" {
  tab = open_saved(bad_save)
  tab.set_storage_full(true)
  tab.click("Play")
  expect not tab.is_visible(lost_save_notice)
}

test "the notice goes when another tab's season takes this one's place" {
  first = open_saved(bad_save)
  second = open_tab("/")
  expect first.is_visible(lost_save_notice) and second.is_visible(lost_save_notice)
  second.click("Rest Otto 00–06")
  wait(100ms)
  expect not first.is_visible(lost_save_notice)
}

test "a first visit has no notice, and nor has a good save, even if it's spoiled later" {
  expect not open_tab("/").is_visible(lost_save_notice)
  tab = open_at(480)
  expect not tab.is_visible(lost_save_notice)
  put_save(tab, bad_save)
  wait(100ms)
  expect text_of(tab, "#clock") == "Thursday 08:00" and not tab.is_visible(lost_save_notice)
}

test "the notice is in view on a phone, however far the page has scrolled" {
  tab = open_saved(bad_save)
  tab.resize(360, 740)
  tab.focus(each("Play", "Rest Cosmo 18–24"))
  box = tab.bounding_box(css("#notice"))
  expect 0.0 <= box.x and box.x + box.width <= 360.0
  expect 0.0 <= box.y and box.y + box.height <= 740.0
}

test "an alarm can be played with the bell on, and the choice outlasts a reload" {
  tab = open_at(244)
  tab.click("Unmute the bell")
  tab.reload()
  play(tab, 3)
  expect tab.is_visible("Mute the bell") and text_of(tab, "#alarm-status") == "Sounding"
}

test "a phone opens with Play, All hands and four traces in view" {
  tab = open_blank_tab()
  if each(false, true) { tab.add_touch_screen() }
  tab.resize(360, 740)
  tab.visit("/")
  if each(false, true) { tab.click("All hands") }
  for target in [
    "Play", css(".all-hands"), css(".times"), "Fast", css("#clam-0 .strip"), css("#clam-3 .strip"),
  ] {
    box = tab.bounding_box(target)
    expect 0.0 <= box.x and box.x + box.width <= 360.0
    expect 0.0 <= box.y and box.y + box.height <= 740.0
  }
}

test "on a phone, a report's Close button stays beside its title" {
  tab = open_at(1008 * each(1..=4))
  tab.resize(360, 740)
  (title, close) = (tab.bounding_box(css("dialog h2")), tab.bounding_box("Close"))
  expect title.x + title.width <= close.x and close.y < title.y + title.height
}

test "the page and its sheets fit a phone" {
  tab = open_at(1100)
  tab.resize(360, 740)
  expect not tab.overflows_horizontally(css("html"))
  for opener in ["How to play", "Study Cosmo", "Reports"] {
    tab.click(opener)
    expect not tab.overflows_horizontally(css("dialog"))
    tab.click("Close")
  }
}

fn page_height(tab: BrowserTab) -> F64 { tab.bounding_box(css(".watch")).height }

test "at 1280 by 800 the page fits, with all of the last keeper's note" {
  tab = open_saved(bad_save)
  expect tab.is_visible(lost_save_notice) and page_height(tab) <= 800.0
  (note, log) = (tab.bounding_box(css(".handover")), tab.bounding_box(css(".pages")))
  expect note.y + note.height <= log.y + log.height
}

test "it still fits with a call and every warning, and the call covers no clam" {
  tab = open_at(244, calls: none)
  tab.click(all_meals)
  for name in ["Mabel", "Ida"] { tab.click("Rest {name} 00–06") }
  tab.click("Play")
  wait(1s)
  expect tab.count(css(".unfed")) == 2 and page_height(tab) <= 800.0
  call = tab.bounding_box(css("#call"))
  expect not tab.bounding_boxes(css(".station, .bell, .cloud")).any(box => box.overlaps(call))

  tab.type(quorum_dial, "8")
  expect tab.is_visible(css("#shortfall")) and page_height(tab) <= 800.0
  expect not tab.overflows_horizontally(css("html"))
}

test "it fits during All hands too, with a call, a warning and two clams left resting" {
  tab = open_at(calls: none)
  tab.click(all_meals)
  play(tab, 1)
  tab.click("All hands")
  set_dials(tab, 1, 2)
  tab.click("Play")
  wait(1s)
  expect tab.count(css(".excused")) == 2 and page_height(tab) <= 800.0
  call = tab.bounding_box(css("#call"))
  expect not tab.bounding_boxes(css(".station, .bell, .cloud")).any(box => box.overlaps(call))

  tab.type(quorum_dial, "8")
  expect tab.is_visible(css("#shortfall")) and page_height(tab) <= 800.0
}

test "nothing that can be pressed breaks the page" {
  set_time_limit(120s)
  open_at(each(192, 1005, 4029), calls: none).run_random_steps(40)
}
