import test_tabs { BrowserTab, css, wait }
import ../playing { all_meals, open_at, play, text_of }
import ../rules/moments { tue }

with test_tabs

fn level(tab: BrowserTab, name: Str) -> Text? {
  tab.attribute(css("[aria-label=\"{name}\"]"), "aria-valuenow")
}

test "feeding a hungry clam fills it, marks its strip and shuts it, and works only once" {
  tab = open_at()
  expect text_of(tab, ".low") == "Hungry" and level(tab, "Otto's food") == "4"
  tab.double_click("Feed Otto")
  expect tab.count(css(".low")) == 0 and level(tab, "Otto's food") == "100"
  expect level(tab, "Mabel's food") == "61"
  expect tab.is_disabled("Feed Otto") and tab.count(css(".strip .meal")) == 1
  play(tab, 20)
  expect tab.attribute(css("#clam-1 .strip"), "aria-label")
    == "Otto's trace, now shut for 3 h 20 min"
  expect level(tab, "Otto's food") == "92"
}

test "resting a clam for this shift lifts it out at once, and restores its energy" {
  tab = open_at()
  expect level(tab, "Nell's energy") == "26"
  tab.click("Rest Nell 06–12")
  expect text_of(tab, ".station.resting") == "Otto | Basil | Nell"
  play(tab, 10)
  expect level(tab, "Nell's energy") == "36"
  tab.click("Rest Nell 06–12")
  expect text_of(tab, ".station.resting") == "Otto | Basil"
}

test "left on duty, a delicate clam is soon tired" {
  tab = open_at()
  play(tab, 10)
  expect text_of(tab, "#clam-6 .low") == "Tired" and level(tab, "Nell's energy") == "19"
}

test "a rest in another shift waits for that shift, and outlasts a reload" {
  tab = open_at(tue(11, 50))
  tab.click("Rest Gus 12–18")
  tab.reload()
  expect tab.attribute("Rest Gus 12–18", "aria-pressed") == "true"
  expect text_of(tab, ".station.resting") == "Otto | Basil"
    and text_of(tab, ".rota-heads .now") == "06–12"
  play(tab, 1)
  expect text_of(tab, ".station.resting") == "Pearl | Gus | Nell"
}

const ottos_meals = "Leave Otto's meals to the porter"

fn left_to_porter(tab: BrowserTab) -> List<Text> {
  names.filter(name => tab.is_checked("Leave {name}'s meals to the porter"))
}

test "the top Porter switch sets all eight, and is on only while they all are" {
  tab = open_at()
  expect left_to_porter(tab).is_empty() and not tab.is_checked(all_meals)
  tab.click(ottos_meals)
  tab.reload()
  expect left_to_porter(tab) == ["Otto"] and not tab.is_checked(all_meals)
  tab.click(all_meals)
  tab.reload()
  expect left_to_porter(tab) == names and tab.is_checked(all_meals)
  tab.click(ottos_meals)
  expect left_to_porter(tab).size == 7 and not tab.is_checked(all_meals)
  tab.click(ottos_meals)
  tab.click(all_meals)
  expect left_to_porter(tab).is_empty()
}

test "the porter serves nothing until Play, and then each meal has its dot" {
  tab = open_at()
  tab.click(all_meals)
  wait(1m)
  expect tab.count(css(".strip .meal")) == 0 and tab.is_enabled("Feed Otto")
  play(tab, 1)
  expect tab.count(css(".strip .meal")) == 2 and tab.is_disabled("Feed Otto")
  expect tab.count(css("#clam-1 .meal")) == 1 and tab.count(css("#clam-5 .meal")) == 1
}

test "meals that are switched on and then off before Play aren't served" {
  tab = open_at()
  tab.click(ottos_meals)
  tab.click(ottos_meals)
  play(tab, 1)
  expect tab.count(css(".strip .meal")) == 0
}

test "a row says when its clam is left to the porter and has no rest" {
  tab = open_at()
  tab.click(ottos_meals)
  play(tab, 1)
  tab.click("Rest Basil 06–12")
  expect tab.count(css(".unfed")) == 0
  tab.click("Rest Otto 06–12")
  expect text_of(tab, "#clam-1 .unfed") == "No rest, so the porter won't feed Otto."
  tab.click(each(ottos_meals, "Rest Otto 18–24"))
  expect tab.count(css(".unfed")) == 0
}

test "a row says why All hands has left its clam resting, until the meal wears off" {
  tab = open_at()
  tab.click(all_meals)
  play(tab, 1)
  expect tab.count(css(".excused")) == 0
  tab.click("All hands")
  expect text_of(tab, "#clam-5 .excused") == "Rests until the porter's meal wears off."
  expect tab.count(css(".excused")) == 2 and text_of(tab, ".station.resting") == "Otto | Basil"
  play(tab, 7)
  tab.reload()
  expect tab.count(css("#clam-5 .excused")) == 0 and text_of(tab, ".station.resting") == "Otto"
  tab.click("Stand down")
  expect tab.count(css(".excused")) == 0
}
