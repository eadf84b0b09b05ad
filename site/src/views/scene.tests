import test_tabs { BrowserTab, css, role }
import ../playing { open_at, play, style_of, text_of }
import ../rules/diaries { all_at, all_guessed, played }
import ../rules/moments { first_alarm, first_flood, first_spill, mud_in_flume, tue }

with test_tabs

test "the rota's clams are lifted out, and the shift changes at noon" {
  tab = open_at(tue(11, 50))
  expect text_of(tab, ".station.resting") == "Otto | Basil"
  play(tab, 1)
  expect text_of(tab, ".station.resting") == "Pearl | Nell"
}

test "mud is drawn as far as it has come, and the clams that it has upset are shut" {
  tab = open_at(first_flood + 3)
  expect tab.count(css(".place.water-muddy")) == 3 and tab.count(css(".place.water-clear")) == 10
  expect tab.count(css(".station .shut.tint-0")) == 1
    and tab.count(css(".station .shut.tint-5")) == 0
}

test "the bell rings and the gate shuts once four lamps are lit" {
  tab = open_at(first_alarm - 1)

  // Ida is napping, and Cosmo still hasn't got over a truck.
  expect text_of(tab, ".station.counting") == "Mabel | Ida | Cosmo"
  expect tab.count(css(".ringing")) == 0 and text_of(tab, "#gate") == "GATE OPEN"
  expect tab.attribute(css("#outflow"), "d") == "M1060 238H1145Q1167 238 1167 216V112"
  play(tab, 1)
  expect text_of(tab, ".station.counting") == "Mabel | Ida | Basil | Cosmo"
  expect tab.count(css(".ringing")) == 1 and text_of(tab, "#gate") == "GATE SHUT"
  expect tab.attribute(css("#outflow"), "d") == "M1060 238V330"
}

// The pipe beyond the gate has the color of the gradient's last stop.
fn draws_mud_to_town(tab: BrowserTab) -> Bool {
  text_of(tab, "#gate") == "GATE OPEN" and tab.count(css("stop:last-child.water-muddy")) == 1
}

test "a flood that was only just kept out isn't drawn running to the town" {
  tab = open_at(tue(20, 40), [(tue(14, 20), :set_dials(4, 5))])
  expect tab.is_visible("A flood went by, and not a drop reached the town.")
  expect not draws_mud_to_town(tab)
}

// The flood is at the gate from 17:20 until 20:40. These dials keep out all, some or none of it.
test "mud is drawn running to the town in just those ticks in which the town gets it" {
  set_time_limit(120s)
  (quorum, wait) = each((4, 5), (4, 8), (5, 9), (8, 9))
  orders = all_at(tue(14, 20), [:set_dials(quorum, wait)])
  afterward = played(tue(21, 0), orders).works
  tab = open_at(tue(17, 0), orders)
  for tick in tue(17, 0)..tue(21, 0) {
    expect draws_mud_to_town(tab) == (afterward.delivered(tick) == :muddy)
    play(tab, 1)
  }
}

test "a shut clam's lid is down, and an open one's is up" {
  tab = open_at(first_flood + 3)
  expect style_of(tab, ".station .tint-0 .lid").contains("rotate: 0deg")
  expect not style_of(tab, ".station .tint-5 .lid").contains("rotate: 0deg")
}

test "a downpour comes before a flood, but a spill can't be seen" {
  expect open_at(first_flood - 6).count(css(".rain-downpour")) == 1
  expect open_at(first_spill - 6).count(css(".rain-dry")) == 1
  expect open_at(first_spill + 6).count(css(".place.water-clear")) == 13
}

test "the works shake just as a truck goes over" {
  // The truck is over the flume in the coming tick.
  tab = open_at(tue(8, 10))
  expect tab.count(css(".truck")) == 1 and tab.count(css(".shaking")) == 0
  play(tab, 1)
  expect tab.count(css(".shaking")) == 1
}

test "the river's name is on a board, so mud never lies behind it" {
  tab = open_at(mud_in_flume)
  (board, name) = (tab.bounding_box(css(".signboard")), tab.bounding_box(css(".on-water")))
  expect board.x <= name.x and name.x + name.width <= board.x + board.width
  expect board.y <= name.y and name.y + name.height <= board.y + board.height
}

test "on a phone, the names are large enough to read, and are whole and apart" {
  tab = open_at()
  tab.resize(360, 740)
  scene = tab.bounding_box(role(:img, "The waterworks"))
  labels = tab.bounding_boxes(css(".station .name"))
  for i, name in labels {
    expect name.height >= 12.0 and name.y + name.height <= scene.y + scene.height
    expect i == 0 or not name.overlaps(labels[i - 1])
  }

  gate = tab.bounding_box(css("#gate"))
  expect gate.height >= 10.0 and gate.x + gate.width <= scene.x + scene.width
}

test "a known clam's bubble is large enough to read, or else is left out" {
  // The spill has shut some of them.
  tab = open_at(first_spill + 12, all_guessed())
  (width, height) = each((1280, 800), (740, 360))
  tab.resize(width, height)
  bubbles = tab.bounding_boxes(css(".thought rect"))
  expect bubbles.size >= 2
  for i, word in tab.bounding_boxes(css(".thought text")) {
    expect word.height >= 12.0 and word.width <= bubbles[i].width
    expect i == 0 or not bubbles[i].overlaps(bubbles[i - 1])
  }

  expect tab.is_visible(css(".thought > *"))
  tab.resize(360, 740)
  expect not tab.is_visible(css(".thought > *"))
}
