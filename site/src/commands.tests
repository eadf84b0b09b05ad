// The keyboard's shortcuts.
import test_tabs { wait }
import ./playing { open_at, saved_text, text_of }

with test_tabs

test "the keys play, feed and open the help, but not from behind a sheet" {
  tab = open_at()
  tab.press("p")
  wait(500ms)
  tab.press("p")
  wait(5s)
  expect text_of(tab, "#clock") == "Tuesday 08:10"

  tab.press("2")
  tab.press("?")
  expect tab.is_visible("How to keep the watch")
  tab.press("3")
  tab.press("escape")
  expect tab.is_disabled("Feed Otto") and not tab.is_disabled("Feed Pearl")
}

test "a long press of P pauses the game, and it stays paused" {
  tab = open_at()
  tab.click("Play")
  tab.key_down("p")
  tab.key_repeat("p")
  tab.key_up("p")
  wait(5s)
  expect text_of(tab, "#clock") == "Tuesday 08:00"
}

test "no shortcut does any more for being held down" {
  key = commands[each(0..commands.size)].keys
  tab = open_at()
  tab.key_down(key)
  (screen, saved) = (tab.screen(), saved_text(tab))
  tab.key_repeat(key)
  expect tab.screen() == screen and saved_text(tab) == saved
}

test "the keys still work after a meal has disabled the button that had the focus" {
  tab = open_at()
  tab.click("Feed Otto")
  tab.press("p")
  expect tab.is_visible("Pause")
}

test "the keys still work while a switch has the focus" {
  tab = open_at()
  tab.click("Leave Otto's meals to the porter")
  tab.press("p")
  expect tab.is_visible("Pause")
}

test "A does nothing from behind a sheet" {
  tab = open_at()
  tab.click("How to play")
  tab.press("a")
  tab.press("escape")
  expect text_of(tab, ".all-hands") == "All hands"
}
