// What a finger does on a phone. A scroll never gives an order.
import json
import test_tabs { BrowserTab, css, wait }
import ./playing { no_calls, open_diary, text_of }
import ./rules/calls { Wanted }
import ./rules/watch { Diary }

with test_tabs

const quorum_dial = "Clams that must agree"
const wait_dial = "Time they must stay shut"

fn open_phone(now: Int) -> BrowserTab {
  open_diary(Diary { seed: 1, now }, calls: Wanted { ..no_calls, alarm: true }, is_phone: true)
}

fn order_count(tab: BrowserTab) -> Int {
  saved = tab.stored(:local, "clam-watch") else panic("nothing is saved")
  json.decode<Diary>(saved).orders.size
}

fn dials(tab: BrowserTab) -> Text { "{tab.value(quorum_dial)} and {tab.value(wait_dial)}" }

// Puts a finger down this far along a control, from 0 to 1, and moves it to each offset in turn.
// Returns whether the page scrolled, and leaves the finger down.
fn swipe(tab: BrowserTab, control: Str, along: F64, path: [(F64, F64)]) -> Bool {
  tab.focus(control)
  box = tab.bounding_box(control)
  (x, y) = (4.0 + (box.width - 8.0) * along, box.height / 2.0)
  tab.finger_down(control, x, y)
  before = tab.bounding_box(control).y
  for (right, down) in path { tab.finger_move(control, x + right, y + down) }
  tab.bounding_box(control).y != before
}

test "a scroll that starts at either end of a dial leaves it alone" {
  tab = open_phone(201)
  for dial in [quorum_dial, wait_dial] {
    for along in [0.0, 1.0] {
      expect swipe(tab, dial, along, [(0.0, 120.0)])
      tab.finger_up()
      expect dials(tab) == "4 and 4" and text_of(tab, "#alarm-status") == "Quiet"
    }
  }

  expect text_of(tab, "#clock") == "Tuesday 09:30" and order_count(tab) == 0
}

test "a tap at the first dial's left end, or a drag of its knob to there, sounds the alarm" {
  tab = open_phone(201)
  (along, path): (F64, List<(F64, F64)>) = each((0.0, []), (0.43, [(-140.0, 0.0)]))
  expect not swipe(tab, quorum_dial, along, path)
  tab.finger_up()
  expect dials(tab) == "1 and 4" and tab.is_visible("1 clam")
  expect text_of(tab, "#alarm-status") == "Sounding" and text_of(tab, "#tally") == "Counting: Cosmo"
}

test "a scroll from a dial doesn't answer a call" {
  tab = open_phone(244)
  tab.click("Play")
  wait(1s)
  expect swipe(tab, quorum_dial, 1.0, [(0.0, 120.0)])
  tab.finger_up()
  expect tab.has_text(css("#call"), "The alarm is sounding for Mabel, Ida, Basil and Cosmo.")
  expect text_of(tab, "#alarm-status") == "Sounding" and order_count(tab) == 0
}
