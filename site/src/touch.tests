// What a finger does on a phone. A scroll never gives an order.
import random
import test_tabs { BrowserTab, css, wait }
import ./playing { open_at, quorum_dial, saved_diary, saved_text, text_of, wait_dial }
import ./rules/calendar
import ./rules/helpers { just_alarms }
import ./rules/moments { first_alarm, tue }
import ./rules/watch { replay }

with test_tabs

fn order_count(tab: BrowserTab) -> Int { saved_diary(tab).orders.size }

fn expect_saved(tab: BrowserTab, dial: Str, setting: Int) {
  kept = replay(saved_diary(tab)).works.dials
  expect tab.value(dial) == "{setting}" and dials(tab) == "{kept.quorum} and {kept.wait}"
}

fn dials(tab: BrowserTab) -> Text { "{tab.value(quorum_dial)} and {tab.value(wait_dial)}" }

fn scroll_to_end(tab: BrowserTab) { tab.scroll_by(css("#clock"), 0.0, 2000.0) }

// Puts a finger down this far along a control, from 0 to 1, and moves it to each offset in turn.
// Returns whether the page scrolled, and leaves the finger down.
fn swipe(tab: BrowserTab, control: Str, along: F64, path: [(F64, F64)]) -> Bool {
  scroll_to_end(tab)
  box = tab.bounding_box(control)
  (x, y) = (4.0 + (box.width - 8.0) * along, box.height / 2.0)
  tab.finger_down(control, x, y)
  before = tab.bounding_box(control).y
  for (right, down) in path {
    on_screen = (x + right).clamp(1.0 - box.x, 359.0 - box.x)
    tab.finger_move(control, on_screen, y + down)
  }

  tab.bounding_box(control).y != before
}

test "a scroll that starts at either end of a dial leaves it alone" {
  tab = open_at(tue(9, 30), calls: just_alarms, is_phone: true)
  for dial in [quorum_dial, wait_dial] {
    for along in [0.0, 1.0] {
      expect swipe(tab, dial, along, [(0.0, 120.0)])
      tab.finger_up()
      expect dials(tab) == "4 and 4" and text_of(tab, "#alarm-status") == "Quiet"
    }
  }

  expect text_of(tab, "#clock") == "Tuesday 09:30" and order_count(tab) == 0
}

test "a tap at the first dial's left end, or a long or short drag to there, sounds the alarm" {
  tab = open_at(tue(9, 30), calls: just_alarms, is_phone: true)
  (along, path): (F64, List<(F64, F64)>) =
    each((0.0, []), (0.43, [(-140.0, 0.0)]), (0.07, [(-17.0, 0.0)]))
  expect not swipe(tab, quorum_dial, along, path)
  tab.finger_up()
  expect dials(tab) == "1 and 4" and tab.is_visible("1 clam")
  expect text_of(tab, "#alarm-status") == "Sounding" and text_of(tab, "#tally") == "Counting: Cosmo"
}

test "a scroll from a dial doesn't answer a call" {
  tab = open_at(first_alarm - 1, calls: just_alarms, is_phone: true)
  tab.click("Play")
  wait(1s)
  expect swipe(tab, quorum_dial, 1.0, [(0.0, 120.0)])
  tab.finger_up()
  expect tab.has_text(css("#call"), "The alarm is sounding for Mabel, Ida, Basil and Cosmo.")
  expect text_of(tab, "#alarm-status") == "Sounding" and order_count(tab) == 0
}

// An order stays in the save even if another undoes it, so this would see one given for a moment.
test "no swipe that scrolls gives an order, whatever it starts on and however it wanders" {
  set_time_limit(120s)
  controls = each(List.filled(12, quorum_dial), List.filled(12, wait_dial), [
    "Feed Cosmo",
    "Rest Cosmo 06–12",
    "Leave Cosmo's meals to the porter",
    "A clam in need",
  ])
  tab = open_at(tue(9, 30), calls: just_alarms, is_phone: true)
  var rng = random.new(1), scrolls = 0
  for control in controls {
    // The finger slips a little to one side, sets off at a slant, and may then go anywhere.
    slip = F64(rng.between(-9, 9))
    slant = (slip + F64(rng.between(-60, 60)), 90.0)
    end = (F64(rng.between(-200, 200)), F64(rng.between(90, 150)))
    before = (saved_diary(tab), dials(tab))
    has_scrolled = swipe(tab, control, rng.float(), [(slip, 0.0), slant, end])
    tab.finger_up()

    // If it set off more across than down, the browser takes it for a drag.
    if not has_scrolled { continue }

    scrolls += 1
    expect (saved_diary(tab), dials(tab)) == before and not tab.is_checked("A clam in need")
  }

  expect scrolls * 3 >= controls.size * 2
}

test "a tap, a sideways drag or the mouse sets either dial to any value, and the keys move it" {
  set_time_limit(120s)
  (dial, most) = each((quorum_dial, 8), (wait_dial, 9))
  tab = open_at(tue(9, 30), calls: just_alarms, is_phone: true)
  scroll_to_end(tab)
  box = tab.bounding_box(dial)
  for chosen in 1..=most {
    along = F64(chosen - 1) / F64(most - 1)
    (x, y) = (4.0 + (box.width - 8.0) * along, box.height / 2.0)
    far = if along < 0.5 { 1.0 } else { 0.0 }
    far_value = if along < 0.5 { most } else { 1 }

    // The dial follows a drag while the finger is still down.
    expect not swipe(tab, dial, far, [((box.width - 8.0) * (along - far), 6.0)])
    expect tab.value(dial) == "{chosen}"
    tab.finger_up()
    expect_saved(tab, dial, chosen)

    tab.point_at(dial, x, y)
    tab.pointer_down()
    tab.point_at(dial, 4.0 + (box.width - 8.0) * far, y + 40.0)
    tab.pointer_up()
    expect_saved(tab, dial, far_value)

    tab.finger_down(dial, x, y)
    tab.finger_up()
    expect_saved(tab, dial, chosen)
  }

  tab.press_in(dial, "left")
  expect_saved(tab, dial, most - 1)
}

// A test can't aim at a disabled control, so this aims at the same place in the dial's label.
fn drag_across_first_dial(tab: BrowserTab) {
  scroll_to_end(tab)
  label = css("label:has([aria-label='{quorum_dial}'])")
  dial = tab.bounding_box(quorum_dial)
  y = dial.y + dial.height / 2.0 - tab.bounding_box(label).y
  tab.finger_down(label, dial.width / 2.0, y)
  for x in [dial.width / 4.0, 4.0] { tab.finger_move(label, x, y) }
  tab.finger_up()
}

test "a drag across the first dial turns it until the season's last tick" {
  tab = open_at(calendar.season - 1, is_phone: true)
  drag_across_first_dial(tab)
  expect dials(tab) == "1 and 4"
}

test "once the season is over, nothing gives an order, but the rest can still be pressed" {
  set_time_limit(120s)
  tab = open_at(calendar.season, is_phone: true)
  tab.tap("Close")
  expect tab.is_disabled(quorum_dial) and tab.is_disabled(wait_dial)
  expect tab.count(css(".rota button:disabled")) == 32
    and tab.count(css(".meals input:disabled")) == 9
  expect tab.count(css(".rota button:enabled, .meals input:enabled")) == 0

  saved = saved_text(tab)
  drag_across_first_dial(tab)
  for key in ["2", "p"] { tab.press(key) }
  wait(1s)
  expect dials(tab) == "4 and 4" and text_of(tab, ".play") == "Play"
  expect text_of(tab, "#clock") == "Monday 00:00" and saved_text(tab) == saved

  for pace in ["Fast", "Brisk", "Slow"] {
    tab.tap(pace)
    expect tab.attribute(pace, "aria-pressed") == "true"
  }

  for call in ["An alarm", "Trouble in town", "A clam in need"] {
    tab.tap(call)
    expect tab.is_checked(call)
  }

  tab.tap("Study Otto")
  expect tab.count(css(".choice:disabled")) == 8 and tab.count(css("dialog .rota :disabled")) == 4
  tab.tap("Close")
  tab.tap("Reports")
  expect tab.is_visible("Week 4 report: The old dye works")
}
