import test_tabs { BrowserTab, css }
import ../playing { open_at, play, style_of, text_of }
import ../rules/calendar { Tick }
import ../rules/diaries { all_guessed, mabel, pearl }
import ../rules/moments { first_alarm, first_flood, mon, tue, wed }

with test_tabs

// When each reading that lies along the bottom of a clam's strip was taken.
fn flat_ticks(tab: BrowserTab, berth: Int) -> List<Int> {
  points = tab.attribute(css("#clam-{berth} polyline"), "points") else panic("there's no line")
  points.split(' ').list().filter_map(point => point.strip_suffix(",86")?.to_int())
}

// The readings of a closing, each of which is taken as its tick ends.
fn readings(from: Tick, count: Int) -> List<Int> { List.filled_by(count, i => from + i + 1) }

// Where a mark is, in ticks.
fn ticks_of(tab: BrowserTab, selector: Str, attribute: Str) -> Int? {
  text = tab.attribute(css(selector), attribute) else panic("there's no such attribute")
  percent = text.strip_suffix("%")?.to_float() else panic("it isn't a percentage")
  (percent * 1.44).round().to_int()
}

test "each pen draws its own clam's closings" {
  tab = open_at(first_flood + 3)

  // Mabel shuts for three trucks, and then for the flood.
  expect flat_ticks(tab, mabel)
    == readings(mon(16, 30), 2)
      + readings(tue(8, 10), 2)
      + readings(tue(14, 40), 2)
      + readings(first_flood, 3)

  // Pearl ignores the trucks, and has one nap.
  expect flat_ticks(tab, pearl) == readings(tue(2, 20), 12)
  expect tab.attribute(css("#clam-0 .strip"), "aria-label") == "Mabel's trace, now shut for 30 min"
  expect tab.attribute(css("#clam-2 .strip"), "aria-label") == "Pearl's trace, now open"
}

test "a flood is marked later on a strip further downstream, and not during a rest" {
  tab = open_at(tue(21, 0))
  expect ticks_of(tab, "#clam-0 .water-muddy", "x") == first_flood
  expect ticks_of(tab, "#clam-0 .water-muddy", "width") == 20
  expect ticks_of(tab, "#clam-5 .water-muddy", "x") == tue(16, 10)
  expect ticks_of(tab, "#clam-2 .rest", "x") == tue(12, 0)
    and ticks_of(tab, "#clam-2 .water-muddy", "x") == tue(18, 0)
}

test "the ruler has the hours, the trucks that have passed and the alarm" {
  tab = open_at(tue(17, 40))
  expect text_of(tab, ".ruler text") == "12:00 | 18:00 | Tue | 06:00 | 12:00"
  expect tab.count(css(".truck-mark")) == 2
  expect ticks_of(tab, ".ruler .alarm", "x") == first_alarm
    and ticks_of(tab, ".ruler .alarm", "width") == 5
}

test "the paper shows the last 24 hours, and the nib is at the end of its line" {
  tab = open_at(tue(18, 0))
  expect style_of(tab, "#clam-0 .paper").contains("translate: -75%")
  expect style_of(tab, ".ruler .paper").contains("translate: -75%")
  expect flat_ticks(tab, mabel).has(tue(18, 0))
    and style_of(tab, "#clam-0 .nib").contains("top: 86%")
}

test "a meal is marked when it was given" {
  tab = open_at(tue(9, 20))
  tab.click("Feed Gus")
  play(tab, 5)
  expect ticks_of(tab, "#clam-3 .meal", "cx") == tue(9, 20)
}

// Checks the words on one kind of strip, which are all as wide, and returns how many show.
fn expect_whole_words(tab: BrowserTab, strips: Str) -> Int {
  paper = tab.bounding_boxes(css(strips))[0]
  words = tab.bounding_boxes(css("{strips} text")).filter(word => word.width > 0.0)
  for word in words {
    expect paper.x <= word.x and word.x + word.width <= paper.x + paper.width and word.height > 9.0
  }

  words.size
}

test "a word on a strip is whole, or isn't shown" {
  set_time_limit(120s)
  tab = open_at(wed(0, 20), all_guessed())
  tab.resize(each(360, 1280), 800)
  for _ in 0..12 {
    expect expect_whole_words(tab, ".ruler") >= 3 and expect_whole_words(tab, ".strip") >= 8
    play(tab, 3)
  }

  tab.click("Study Nell")
  expect expect_whole_words(tab, ".day .strip") > 0
}

test "the chart's key has each color of a closing, under the pens and in the notebook" {
  tab = open_at()
  tab.click("Study Ida")
  for place in ["footer", "dialog"] {
    for (why, word) in [
      ("water", "water!"), ("startled", "startled"), ("full", "full"), ("sleepy", "asleep"),
    ] {
      expect text_of(tab, "{place} .legend span:has(.why-{why})") == word
    }
  }
}
