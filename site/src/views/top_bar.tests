// The top bar keeps its notices in view, and its buttons still.
import test_tabs { css, wait }
import ../playing { bad_save, open_at, open_saved }
import ../rules/moments { first_alarm }

with test_tabs

test "the notice of a lost save is in view on a phone, however far the page has scrolled" {
  tab = open_saved(bad_save)
  tab.resize(360, 740)
  tab.focus(each("Play", "Rest Cosmo 18–24"))
  box = tab.bounding_box(css("#notice"))
  expect 0.0 <= box.x and box.x + box.width <= 360.0
  expect 0.0 <= box.y and box.y + box.height <= 740.0
}

test "the porter's call is in view on a phone, however far the page has scrolled" {
  tab = open_at(first_alarm - 1, calls: none)
  tab.resize(360, 740)
  tab.focus(each("Play", "A clam in need"))
  tab.press("p")
  wait(1s)
  box = tab.bounding_box(css("#call"))
  expect 0.0 <= box.x and box.x + box.width <= 360.0
  expect 0.0 <= box.y and box.y + box.height <= 370.0
}

test "neither Play nor All hands moves when All hands is pressed" {
  tab = open_at()
  tab.resize(each(360, 800, 1280), 800)
  before = tab.bounding_boxes(css(".play, .all-hands"))
  tab.click("All hands")
  expect tab.bounding_boxes(css(".play, .all-hands")) == before
}
