// Just one claim reaches game.stet and the views, so these check that the page passes on just what
// was pressed, and shows the game that follows from it.
import json
import random { Rng }
import test_tabs { BrowserTab, css, open_tab, wait }
import ./playing {
  all_meals, open_at, play, put_save, quorum_dial, saved_diary, saved_text, start_new_season,
  text_of, wait_dial,
}
import ./rules/alarm { Quorum, Wait }
import ./rules/calendar { Shift }
import ./rules/colony { names }
import ./rules/diaries { diary_at, played }
import ./rules/ledger
import ./views/wording { named }

with test_tabs

type Press =
  | feed(Berth)
  | toggle(Berth, Shift)
  | hand_over(Berth)
  | all_hands
  | quorum(Quorum)
  | wait(Wait)
  | play(ticks: Int)
  | reload

fn any_press(edit rng: Rng) -> Press {
  match rng.below(9) {
    0 => :feed(rng.below(8))
    1 => :toggle(rng.below(8), Shift.all[rng.below(4)])
    2 => :quorum(rng.between(1, 8))
    3 => :wait(rng.between(1, 9))
    4 => :reload
    5 => :hand_over(rng.below(8))
    6 => :all_hands
    else => :play(rng.between(1, 8))
  }
}

fn press_on_both(tab: BrowserTab, edit game: Watch, press: Press) {
  dials = game.works.dials
  match press {
    :feed(berth) => {
      tab.press("{berth + 1}")
      game.obey(:feed(berth))
    }
    :toggle(berth, shift) => {
      tab.click("Rest {names[berth]} {shift.hours}")
      game.obey(:rest(berth, shift, not game.works.posts[berth].rests_in(shift)))
    }
    :hand_over(berth) => {
      tab.click("Leave {names[berth]}'s meals to the porter")
      game.obey(:leave_to_porter(berth, not game.works.posts[berth].is_left_to_porter))
    }
    :all_hands => {
      tab.press("a")
      game.obey(if game.works.is_all_hands() { :stand_down } else { :all_hands })
    }
    :quorum(quorum) => {
      tab.type(quorum_dial, "{quorum}")
      game.obey(:set_dials(quorum, dials.wait))
    }
    :wait(ticks) => {
      tab.type(wait_dial, "{ticks}")
      game.obey(:set_dials(dials.quorum, ticks))
    }
    :play(ticks) => {
      play(tab, ticks)
      game.run_until(game.works.now + ticks)
    }
    :reload => tab.reload()
  }
}

fn expect_to_show(tab: BrowserTab, game: Watch) {
  expect tab.value(quorum_dial) == "{game.works.dials.quorum}"
  expect tab.value(wait_dial) == "{game.works.dials.wait}"
  expect text_of(tab, "#tally") == "Counting: {named(ledger.counting(game.works))}"
  expect (text_of(tab, "#alarm-status") == "Sounding") == game.works.is_sounding()
  expect (text_of(tab, "#gate") == "GATE SHUT") == game.works.is_gate_shut()
  expect text_of(tab, "#trust") == "{game.trust()}"
  expect tab.is_visible("Stand down") == game.works.is_all_hands()

  loaded = replay(saved_diary(tab))
  expect loaded.works == game.works and loaded.ledger == game.ledger
}

// The first flood has just come in at tick 240, so a few presses can start or stop an alarm.
fn check_presses(presses: [Press]) {
  tab = open_at(240)
  var game = played(240)
  for press in presses {
    press_on_both(tab, edit game, press)
    expect_to_show(tab, game)
  }
}

test "the page shows and saves the game that the presses lead to" {
  set_time_limit(120s)
  var rng = random.new(each(0..4)), presses = List<Press>()
  for _ in 0..20 { presses.push(any_press(edit rng)) }
  check_presses(presses)
}

test "no control disturbs what another has set" {
  check_presses([
    :wait(1), :quorum(2), :feed(1), :toggle(0, :afternoon), :play(7), :reload, :wait(9), :quorum(8),
    :feed(6), :toggle(0, :afternoon), :play(8), :play(8),
  ])
}

test "orders from two tabs all count, and both tabs show the same game" {
  first = open_at(240)
  second = open_tab("/")
  var game = played(240)
  for i, press in [
    Press.quorum(2), :wait(1), :feed(1), :toggle(4, :afternoon), :play(3), :feed(6),
    :all_hands, :play(2), :reload, :all_hands,
  ] {
    press_on_both(if i % 2 == 0 { first } else { second }, edit game, press)
    wait(100ms)
    expect_to_show(first, game)
    expect_to_show(second, game)
  }
}

test "an order in one tab stops the other's clock, and neither is left with a game of its own" {
  first = open_at(240)
  second = open_tab("/")
  first.click("Play")
  wait(3300ms)
  second.type(quorum_dial, "2")
  wait(5s)

  // The first tab had run on to tick 248, but it last saved on the hour, at 246.
  var game = played(246)
  game.obey(:set_dials(2, 4))
  expect first.is_visible("Play")
  expect_to_show(first, game)
  expect_to_show(second, game)
}

test "of three tabs, only the one that was last told to play runs, and no order is lost" {
  set_time_limit(120s)
  tabs = [open_at(240), open_tab("/"), open_tab("/")]
  var rng = random.new(each(0..4)), running: Int? = none, quorum = 4
  for _ in 0..12 {
    chosen = rng.below(3)
    if rng.below(3) == 0 {
      quorum = quorum % 8 + 1
      tabs[chosen].type(quorum_dial, "{quorum}")
      if running != chosen { running = none }
    } else {
      tabs[chosen].press("p")
      running = if running == chosen { none } else { chosen }
    }

    wait(100ms + 400ms * rng.below(4))
    for i, tab in tabs {
      expect tab.is_visible("Pause") == (running == i)
      expect tab.value(quorum_dial) == "{quorum}"
    }
  }
}

test "a tab that slept through another's play doesn't put its old game back" {
  tab = open_at(240)
  later = json.encode(diary_at(2500))
  tab.hide()
  put_save(tab, later, is_heard: false)
  tab.show()
  tab.click("Play")
  expect saved_text(tab) == later
  expect text_of(tab, "#week") == "Week 3 of 4: The long rain"
}

// The ways in which the page comes to save the game.
type Saving =
  | feeding
  | resting
  | handing_over
  | calling_all_hands
  | dialing
  | guessing
  | pausing
  | hiding
  | the_hour
  | starting_over

test "nothing is ever saved over a game that the tab hasn't shown" {
  tab = open_at(240)
  saving = Saving.all[each(0..Saving.all.size)]
  match saving {
    :feeding | :resting | :handing_over | :calling_all_hands | :dialing => {}
    :guessing => tab.click("Study Otto")
    :pausing | :hiding | :the_hour => tab.click("Play")
    :starting_over => {
      tab.click("How to play")
      tab.click("New season…")
    }
  }

  unseen = json.encode(diary_at(480, seed: 2))
  put_save(tab, unseen, is_heard: false)
  match saving {
    :feeding => tab.click("Feed Otto")
    :resting => tab.click("Rest Otto 00–06")
    :handing_over => tab.click(all_meals)
    :calling_all_hands => tab.click("All hands")
    :dialing => tab.type(quorum_dial, "2")
    :guessing => tab.click("Jumpy")
    :pausing => tab.click("Pause")
    :hiding => tab.hide()
    :the_hour => wait(3s)
    :starting_over => tab.click("Start over")
  }

  tab.show()
  wait(1s)
  expect saved_text(tab) == unseen
  expect text_of(tab, "#clock") == "Thursday 08:00" and text_of(tab, ".play") == "Play"
  expect not tab.is_checked(all_meals)
}

// The ways in which a season comes to be on the page.
type Beginning = first_visit | return_visit | starting_over | next_season

fn pen_lines(tab: BrowserTab) -> List<Text?> {
  List.filled_by(8, berth => tab.attribute(css("#clam-{berth} polyline"), "points"))
}

test "however a season began, another tab or a reload has the same one, with nothing pressed" {
  beginning = Beginning.all[each(0..Beginning.all.size)]
  tab = match beginning {
    :first_visit => open_tab("/")
    :return_visit | :starting_over => open_at(240)
    :next_season => open_at(calendar.season)
  }

  if beginning == :next_season {
    for label in ["Meet eight new clams", "Start over"] { tab.click(label) }
  }

  if beginning == :starting_over { start_new_season(tab) }

  lines = pen_lines(tab)
  expect pen_lines(open_tab("/")) == lines
  tab.reload()
  expect pen_lines(tab) == lines
}

test "the game goes on when the browser has no room to save it" {
  tab = open_at(240)
  tab.set_storage_full(true)
  tab.type(quorum_dial, "2")
  play(tab, 7)
  expect text_of(tab, "#clock") == "Tuesday 17:10" and text_of(tab, "#alarm-status") == "Sounding"

  // What it couldn't save isn't given up for the older save, and is saved once there's room.
  tab.set_storage_full(false)
  play(tab, 1)
  tab.reload()
  expect text_of(tab, "#clock") == "Tuesday 17:20" and tab.value(quorum_dial) == "2"
}
