import test_tabs { css }
import ../playing { open_at }

with test_tabs

test "the help says that the wait runs only on duty" {
  tab = open_at()
  tab.click("How to play")
  expect tab.has_text(css("dialog"), "The wait runs only on duty")
}

test "the help introduces the porter, and says when to feed by hand" {
  tab = open_at()
  tab.click("How to play")
  expect tab.is_visible("Leave meals to the porter") and tab.is_visible("Answer the porter's calls")
  expect tab.has_text(css("dialog"), "If you feed by hand, do it early in a rest")
}

test "the help explains All hands" {
  tab = open_at()
  tab.click("How to play")
  expect tab.has_text(css("dialog"), "press All hands or A. For two hours")
}
