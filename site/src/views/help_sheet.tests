import test_tabs { css, wait }
import ../commands { commands }
import ../playing { open_at, saved_text, text_of }

with test_tabs

test "starting over asks first" {
  tab = open_at(480)
  tab.click("How to play")
  tab.click("New season…")
  tab.click("Cancel")
  expect text_of(tab, "#clock") == "Thursday 08:00"
  tab.click("New season…")
  tab.click("Start over")
  tab.reload()
  expect text_of(tab, "#clock") == "Tuesday 08:00" and tab.count(css(".entry")) == 0
}

test "the help says that the wait runs only on duty" {
  tab = open_at()
  tab.click("How to play")
  expect tab.has_text(css("dialog"), "The wait runs only on duty")
}

test "the help introduces the porter, and says when to feed by hand" {
  tab = open_at()
  tab.click("How to play")
  expect tab.is_visible("Leave meals to the porter") and tab.is_visible("Answer the porter's calls")
  expect tab.has_text(css("dialog"), "If you feed by hand, do it early in a rest")
}

test "the help explains All hands, and A does nothing from behind it" {
  tab = open_at()
  tab.click("How to play")
  expect tab.has_text(css("dialog"), "press All hands or A. For two hours")
  tab.press("a")
  tab.press("escape")
  expect text_of(tab, ".all-hands") == "All hands"
}

test "the keys play, feed and open the help, but not from behind a sheet" {
  tab = open_at()
  tab.press("p")
  wait(500ms)
  tab.press("p")
  wait(5s)
  expect text_of(tab, "#clock") == "Tuesday 08:10"

  tab.press("2")
  tab.press("?")
  expect tab.is_visible("How to keep the watch")
  tab.press("3")
  tab.press("escape")
  expect tab.is_disabled("Feed Otto") and not tab.is_disabled("Feed Pearl")
}

test "a long press of P pauses the game, and it stays paused" {
  tab = open_at()
  tab.click("Play")
  tab.key_down("p")
  tab.key_repeat("p")
  tab.key_up("p")
  wait(5s)
  expect text_of(tab, "#clock") == "Tuesday 08:00"
}

test "no shortcut does any more for being held down" {
  key = commands[each(0..commands.size)].keys
  tab = open_at()
  tab.key_down(key)
  (screen, saved) = (tab.screen(), saved_text(tab))
  tab.key_repeat(key)
  expect tab.screen() == screen and saved_text(tab) == saved
}

test "the keys still work after a meal has disabled the button that had the focus" {
  tab = open_at()
  tab.click("Feed Otto")
  tab.press("p")
  expect tab.is_visible("Pause")
}

test "at 1280 by 800 the help fits, down to its buttons" {
  tab = open_at()
  tab.click("How to play")
  (sheet, last) = (tab.bounding_box(css("dialog")), tab.bounding_box("Back to the clams"))
  expect last.y + last.height <= sheet.y + sheet.height <= 800.0
}
