import test_tabs { BrowserTab, css }
import ../playing { open_at, play, text_of }

with test_tabs

fn level(tab: BrowserTab, name: Str) -> Text? {
  tab.attribute(css("[aria-label=\"{name}\"]"), "aria-valuenow")
}

test "feeding a hungry clam fills it, marks its strip and shuts it, and works only once" {
  tab = open_at()
  expect text_of(tab, ".low") == "Hungry" and level(tab, "Otto's food") == "4"
  tab.double_click("Feed Otto")
  expect tab.count(css(".low")) == 0 and level(tab, "Otto's food") == "100"
  expect level(tab, "Mabel's food") == "61"
  expect tab.is_disabled("Feed Otto") and tab.count(css(".strip .meal")) == 1
  play(tab, 20)
  expect tab.attribute(css("#clam-1 .strip"), "aria-label")
    == "Otto's trace, now shut for 3 h 20 min"
  expect level(tab, "Otto's food") == "92"
}

test "resting a clam for this shift lifts it out at once, and restores its energy" {
  tab = open_at()
  expect level(tab, "Nell's energy") == "26"
  tab.click("Rest Nell 06–12")
  expect text_of(tab, ".station.resting") == "Otto | Basil | Nell"
  play(tab, 10)
  expect level(tab, "Nell's energy") == "36"
  tab.click("Rest Nell 06–12")
  expect text_of(tab, ".station.resting") == "Otto | Basil"
}

test "left on duty, a delicate clam is soon tired" {
  tab = open_at()
  play(tab, 10)
  expect text_of(tab, "#clam-6 .low") == "Tired" and level(tab, "Nell's energy") == "19"
}

test "a rest in another shift waits for that shift, and outlasts a reload" {
  tab = open_at(215)
  tab.click("Rest Gus 12–18")
  tab.reload()
  expect tab.attribute("Rest Gus 12–18", "aria-pressed") == "true"
  expect text_of(tab, ".station.resting") == "Otto | Basil"
    and text_of(tab, ".rota-heads .now") == "06–12"
  play(tab, 1)
  expect text_of(tab, ".station.resting") == "Pearl | Gus | Nell"
}
