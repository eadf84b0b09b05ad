// Presses that are made on the page and on the rules' own game, so that the two can be compared.
import random { Rng }
import test_tabs { BrowserTab }
import ./playing { play, quorum_dial, saved_diary, text_of, wait_dial }
import ./rules/alarm { Quorum, Wait }
import ./rules/calendar { Shift }
import ./rules/colony { names }
import ./rules/ledger
import ./rules/river { Berth }
import ./rules/watch { Watch, replay }
import ./views/wording { named }

pub type Press =
  | feed(Berth)
  | toggle(Berth, Shift)
  | hand_over(Berth)
  | all_hands
  | quorum(Quorum)
  | wait(Wait)
  | play(ticks: Int)
  | reload

pub fn any_press(edit rng: Rng) -> Press {
  match rng.below(9) {
    0 => :feed(rng.below(8))
    1 => :toggle(rng.below(8), Shift.all[rng.below(4)])
    2 => :quorum(rng.between(1, 8))
    3 => :wait(rng.between(1, 9))
    4 => :reload
    5 => :hand_over(rng.below(8))
    6 => :all_hands
    else => :play(rng.between(1, 8))
  }
}

pub fn press_on_both(tab: BrowserTab, edit game: Watch, press: Press) {
  dials = game.works.dials
  match press {
    :feed(berth) => {
      tab.press("{berth + 1}")
      game.obey(:feed(berth))
    }
    :toggle(berth, shift) => {
      tab.click("Rest {names[berth]} {shift.hours}")
      game.obey(:rest(berth, shift, not game.works.posts[berth].rests_in(shift)))
    }
    :hand_over(berth) => {
      tab.click("Leave {names[berth]}'s meals to the porter")
      game.obey(:leave_to_porter(berth, not game.works.posts[berth].is_left_to_porter))
    }
    :all_hands => {
      tab.press("a")
      game.obey(if game.works.is_all_hands() { :stand_down } else { :all_hands })
    }
    :quorum(quorum) => {
      tab.type(quorum_dial, "{quorum}")
      game.obey(:set_dials(quorum, dials.wait))
    }
    :wait(ticks) => {
      tab.type(wait_dial, "{ticks}")
      game.obey(:set_dials(dials.quorum, ticks))
    }
    :play(ticks) => {
      play(tab, ticks)
      game.run_until(game.works.now + ticks)
    }
    :reload => tab.reload()
  }
}

pub fn expect_to_show(tab: BrowserTab, game: Watch) {
  expect tab.value(quorum_dial) == "{game.works.dials.quorum}"
  expect tab.value(wait_dial) == "{game.works.dials.wait}"
  expect text_of(tab, "#tally") == "Counting: {named(ledger.counting(game.works))}"
  expect (text_of(tab, "#alarm-status") == "Sounding") == game.works.is_sounding()
  expect (text_of(tab, "#gate") == "GATE SHUT") == game.works.is_gate_shut()
  expect text_of(tab, "#trust") == "{game.trust()}"
  expect tab.is_visible("Stand down") == game.works.is_all_hands()

  loaded = replay(saved_diary(tab))
  expect loaded.works == game.works and loaded.ledger == game.ledger
}
