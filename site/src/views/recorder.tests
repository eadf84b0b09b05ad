import test_tabs { BrowserTab, css }
import ../playing { open_at, play, style_of, text_of }
import ../rules/diaries { all_guessed }

with test_tabs

// The ticks of the points that lie along the bottom of a clam's strip.
fn flat_ticks(tab: BrowserTab, berth: Int) -> List<Text> {
  points = tab.attribute(css("#clam-{berth} polyline"), "points") else panic("there's no line")
  points.split(' ').list().filter_map(point => point.strip_suffix(",86").map(tick => "{tick}"))
}

// Where a mark is, in ticks.
fn ticks_of(tab: BrowserTab, selector: Str, attribute: Str) -> F64 {
  text = tab.attribute(css(selector), attribute) else panic("there's no such attribute")
  percent = text.strip_suffix("%")?.to_float() else panic("it isn't a percentage")
  (percent * 1.44).round()
}

test "each pen draws its own clam's closings" {
  tab = open_at(239)

  // Mabel shuts for the trucks at 99, 193 and 232, and for the flood at 236.
  expect flat_ticks(tab, 0).join(" ") == "100 101 194 195 233 234 237 238 239"

  // Pearl ignores the trucks, and has one nap.
  expect flat_ticks(tab, 2).join(" ") == "159 160 161 162 163 164 165 166 167 168 169 170"
  expect tab.attribute(css("#clam-0 .strip"), "aria-label") == "Mabel's trace, now shut for 30 min"
  expect tab.attribute(css("#clam-2 .strip"), "aria-label") == "Pearl's trace, now open"
}

test "a flood is marked later on a strip further downstream, and not during a rest" {
  tab = open_at(270)
  expect ticks_of(tab, "#clam-0 .water-muddy", "x") == 236.0
  expect ticks_of(tab, "#clam-0 .water-muddy", "width") == 20.0
  expect ticks_of(tab, "#clam-5 .water-muddy", "x") == 241.0
  expect ticks_of(tab, "#clam-2 .rest", "x") == 216.0
    and ticks_of(tab, "#clam-2 .water-muddy", "x") == 252.0
}

test "the ruler has the hours, the trucks that have passed and the alarm" {
  tab = open_at(250)
  expect text_of(tab, ".ruler text") == "12:00 | 18:00 | Tue | 06:00 | 12:00"
  expect tab.count(css(".truck-mark")) == 2
  expect ticks_of(tab, ".ruler .alarm", "x") == 245.0
    and ticks_of(tab, ".ruler .alarm", "width") == 5.0
}

test "the paper shows the last 24 hours, and the nib is at the end of its line" {
  tab = open_at(252)
  expect style_of(tab, "#clam-0 .paper").contains("translate: -75%")
  expect style_of(tab, ".ruler .paper").contains("translate: -75%")
  expect flat_ticks(tab, 0).has("252") and style_of(tab, "#clam-0 .nib").contains("top: 86%")
}

test "a meal is marked when it was given" {
  tab = open_at(200)
  tab.click("Feed Gus")
  play(tab, 5)
  expect ticks_of(tab, "#clam-3 .meal", "cx") == 200.0
}

// Checks the words on one kind of strip, which are all as wide, and returns how many show.
fn expect_whole_words(tab: BrowserTab, strips: Str) -> Int {
  paper = tab.bounding_boxes(css(strips))[0]
  words = tab.bounding_boxes(css("{strips} text")).filter(word => word.width > 0.0)
  for word in words {
    expect paper.x <= word.x and word.x + word.width <= paper.x + paper.width and word.height > 9.0
  }

  words.size
}

test "a word on a strip is whole, or isn't shown" {
  set_time_limit(120s)
  tab = open_at(290, all_guessed())
  tab.resize(each(360, 1280), 800)
  for _ in 0..12 {
    expect expect_whole_words(tab, ".ruler") >= 3 and expect_whole_words(tab, ".strip") >= 8
    play(tab, 3)
  }

  tab.click("Study Nell")
  expect expect_whole_words(tab, ".day .strip") > 0
}

test "the chart's key has each color of a closing, under the pens and in the notebook" {
  tab = open_at()
  tab.click("Study Ida")
  for place in ["footer", "dialog"] {
    for (why, word) in [
      ("water", "water!"), ("startled", "startled"), ("full", "full"), ("sleepy", "asleep"),
    ] {
      expect text_of(tab, "{place} .legend span:has(.why-{why})") == word
    }
  }
}
