// Several tabs share one save, and only one of them runs the clock.
import json
import random
import test_tabs { css, open_tab, wait }
import ./playing { all_meals, call_text, open_at, play, put_save, quorum_dial, saved_text, text_of }
import ./presses { Press, expect_to_show, press_on_both }
import ./rules/diaries { diary_at, played }
import ./rules/moments { mud_in_flume, nell_tires, thu, tue }

with test_tabs

test "when two tabs are told to play, the later one keeps the watch" {
  first = open_at()
  second = open_tab("/")
  first.click("Play")
  wait(2500ms)
  play(second, 3)
  wait(5s)
  expect first.is_visible("Play")
  expect text_of(first, "#clock") == "Tuesday 09:30"
    and text_of(second, "#clock") == "Tuesday 09:30"
}

test "Play in a second tab stops the first at once, and goes on past the hour" {
  first = open_at()
  second = open_tab("/")
  first.click("Play")
  wait(900ms)
  second.click("Play")
  wait(100ms)
  expect first.is_visible("Play")
  wait(3200ms)
  expect second.is_visible("Pause") and text_of(second, "#clock") == "Tuesday 09:20"
}

test "orders from two tabs all count, and both tabs show the same game" {
  first = open_at(mud_in_flume)
  second = open_tab("/")
  var game = played(mud_in_flume)
  for i, press in [
    Press.quorum(2), :wait(1), :feed(1), :toggle(4, :afternoon), :play(3), :feed(6),
    :all_hands, :play(2), :reload, :all_hands,
  ] {
    press_on_both(if i % 2 == 0 { first } else { second }, edit game, press)
    wait(100ms)
    expect_to_show(first, game)
    expect_to_show(second, game)
  }
}

test "an order in one tab stops the other's clock, and neither is left with a game of its own" {
  first = open_at(mud_in_flume)
  second = open_tab("/")
  first.click("Play")
  wait(3300ms)
  second.type(quorum_dial, "2")
  wait(5s)

  // The first tab had run on to 17:20, but it last saved on the hour.
  var game = played(tue(17, 0))
  game.obey(:set_dials(2, 4))
  expect first.is_visible("Play")
  expect_to_show(first, game)
  expect_to_show(second, game)
}

test "of three tabs, only the one that was last told to play runs, and no order is lost" {
  set_time_limit(120s)
  tabs = [open_at(mud_in_flume), open_tab("/"), open_tab("/")]
  var rng = random.new(each(0..4)), running: Int? = none, quorum = 4
  for _ in 0..12 {
    chosen = rng.below(3)
    if rng.below(3) == 0 {
      quorum = quorum % 8 + 1
      tabs[chosen].type(quorum_dial, "{quorum}")
      if running != chosen { running = none }
    } else {
      tabs[chosen].press("p")
      running = if running == chosen { none } else { chosen }
    }

    wait(100ms + 400ms * rng.below(4))
    for i, tab in tabs {
      expect tab.is_visible("Pause") == (running == i)
      expect tab.value(quorum_dial) == "{quorum}"
    }
  }
}

test "a tab that slept through another's play doesn't put its old game back" {
  tab = open_at(mud_in_flume)
  later = json.encode(diary_at(thu(8, 40, week: 3)))
  tab.hide()
  put_save(tab, later, is_heard: false)
  tab.show()
  tab.click("Play")
  expect saved_text(tab) == later
  expect text_of(tab, "#week") == "Week 3 of 4: The long rain"
}

test "a press of Play that's dropped doesn't tell the other tabs to stop" {
  tab = open_at(mud_in_flume)
  play(tab, 1)
  starts = tab.stored(:local, "clam-watch-starts")
  put_save(tab, json.encode(diary_at(thu(8, 0))), is_heard: false)
  tab.click("Play")
  expect text_of(tab, "#clock") == "Thursday 08:00" and text_of(tab, ".play") == "Play"
  expect starts == "1" and tab.stored(:local, "clam-watch-starts") == starts
}

// The ways in which the page comes to save the game.
type Saving =
  | feeding
  | resting
  | handing_over
  | calling_all_hands
  | dialing
  | guessing
  | pausing
  | hiding
  | the_hour
  | starting_over

test "nothing is ever saved over a game that the tab hasn't shown" {
  tab = open_at(mud_in_flume)
  saving = Saving.all[each(0..Saving.all.size)]
  match saving {
    :feeding | :resting | :handing_over | :calling_all_hands | :dialing => {}
    :guessing => tab.click("Study Otto")
    :pausing | :hiding | :the_hour => tab.click("Play")
    :starting_over => {
      tab.click("How to play")
      tab.click("New season…")
    }
  }

  unseen = json.encode(diary_at(thu(8, 0), seed: 2))
  put_save(tab, unseen, is_heard: false)
  match saving {
    :feeding => tab.click("Feed Otto")
    :resting => tab.click("Rest Otto 00–06")
    :handing_over => tab.click(all_meals)
    :calling_all_hands => tab.click("All hands")
    :dialing => tab.type(quorum_dial, "2")
    :guessing => tab.click("Jumpy")
    :pausing => tab.click("Pause")
    :hiding => tab.hide()
    :the_hour => wait(3s)
    :starting_over => tab.click("Start over")
  }

  tab.show()
  wait(1s)
  expect saved_text(tab) == unseen
  expect text_of(tab, "#clock") == "Thursday 08:00" and text_of(tab, ".play") == "Play"
  expect not tab.is_checked(all_meals)
}

test "another tab shares the call switches, but its game brings no call, and ends this one's" {
  first = open_at(nell_tires - 2)
  second = open_tab("/")
  first.click("Play")
  second.click("A clam in need")
  wait(5s)
  expect text_of(first, "#clock") == "Tuesday 09:40" and call_text(first) == "Nell is tired."
  expect text_of(second, "#clock") == "Tuesday 09:40" and call_text(second) == ""
  second.click("Play")
  wait(100ms)
  expect call_text(first) == ""
}

test "a call isn't shown, or saved, over a game that the tab had missed" {
  tab = open_at(nell_tires - 2, calls: none)
  tab.click("Play")
  unseen = json.encode(diary_at(thu(8, 0), seed: 2))
  put_save(tab, unseen, is_heard: false)
  wait(5s)
  expect saved_text(tab) == unseen and tab.count(css("#call")) == 0
}
