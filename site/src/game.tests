// Just one claim reaches game.stet and the views, so these check that the page passes on just what
// was pressed, and shows the game that follows from it.
import random
import test_tabs
import ./playing { open_at }
import ./presses { Press, any_press, expect_to_show, press_on_both }
import ./rules/diaries { played }
import ./rules/moments { mud_in_flume }

with test_tabs

// The first flood has just come in, so a few presses can start or stop an alarm.
fn check_presses(presses: [Press]) {
  tab = open_at(mud_in_flume)
  var game = played(mud_in_flume)
  for press in presses {
    press_on_both(tab, edit game, press)
    expect_to_show(tab, game)
  }
}

test "the page shows and saves the game that the presses lead to" {
  set_time_limit(120s)
  var rng = random.new(each(0..4)), presses = List<Press>()
  for _ in 0..20 { presses.push(any_press(edit rng)) }
  check_presses(presses)
}

test "no control disturbs what another has set" {
  check_presses([
    :wait(1), :quorum(2), :feed(1), :toggle(0, :afternoon), :play(7), :reload, :wait(9), :quorum(8),
    :feed(6), :toggle(0, :afternoon), :play(8), :play(8),
  ])
}
