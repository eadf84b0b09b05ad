import test_tabs { css }
import ../playing { open_at, play, text_of }
import ../rules/calendar { arrival }
import ../rules/diaries { played }
import ../rules/moments { first_alarm, sun, thu, tue }
import ../rules/river { gate_place }

with test_tabs

test "a new log has just the last keeper's note" {
  tab = open_at()
  expect tab.count(css(".entry")) == 0 and tab.is_visible("— the last keeper")
  expect tab.has_text(css(".handover"), "leave meals to the porter, who also calls you")
}

test "the log lists the news, newest first, and its changes add up to the trust" {
  tab = open_at(thu(8, 0))
  expect tab.texts(css(".entry > *")) == [
    "Thu 07:30",
    "A spill ran from the town's taps for 1 h 50 min.",
    "−12",
    "Tue 20:40",
    "A flood went by, and not a drop reached the town.",
    "+4",
    "Tue 16:50",
    "Alarm! Mabel, Ida, Basil and Cosmo stayed shut.",
  ]
  expect text_of(tab, "#trust") == "32"
}

test "feeding four on duty at once raises a false alarm" {
  tab = open_at(tue(10, 10))
  for name in ["Mabel", "Pearl", "Gus", "Ida"] { tab.click("Feed {name}") }
  play(tab, 21)

  // Nell is tired, and has nodded off, so she gets some of the blame.
  expect text_of(tab, ".entry span")
    == "That alarm was false. The gate turned away no bad water. | Alarm! Mabel, Pearl, Gus, Ida and Nell stayed shut."
  expect text_of(tab, "#trust") == "36"
}

const false_alarm = "That alarm was false. The gate turned away no bad water."

test "a false alarm's entry is true with mud in the flume" {
  tab = open_at(first_alarm, [(arrival, :set_dials(6, 1))])
  play(tab, 2)
  expect tab.count(css("stop.water-muddy")) > 0 and text_of(tab, "#trust") == "36"
  expect tab.texts(css(".entry > *"))[..3] == ["Tue 17:00", false_alarm, "−4"]
  expect tab.texts(css(".entry time")).last() == "Tue 14:50"
}

test "a false alarm's entry reads the same with an untested spill in the flume as with harmless water" {
  // The first has the spill. Each is opened a tick after its entry was written.
  (now, time) = each((sun(12, 40, week: 4), "Sun 12:30"), (sun(17, 50), "Sun 17:40"))
  expect open_at(now).texts(css(".entry > *"))[..2] == [time, false_alarm]
}

// The town knows only what came to the gate, so the entry can't vouch for the water upstream.
test "every false alarm's entry says just what happened at the gate, whatever is in the flume" {
  var with_bad_water = 0
  for seed in 1..=6 {
    season = played(calendar.season, [(arrival, :set_dials(seed, 1))], seed: seed)
    water = season.works.river
    for entry in season.ledger.entries {
      :false_alarm(closure) = entry.news else continue
      expect describe(entry.news) == false_alarm
      for tick in closure.from..entry.at { expect not water.water_at(gate_place, tick).is_bad }
      if water.water_at(0, entry.at).is_bad { with_bad_water += 1 }
    }
  }

  expect with_bad_water > 0
}
