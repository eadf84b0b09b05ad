// Starts, moves and stops the clock. Each of these may find, as it saves, that another tab has a
// newer game. That game then replaces this one, with the clock stopped.
import ./call_switches
import ./clock
import ./game
import ./rules/calendar
import ./sheets

// A sheet holds a running clock still, and it carries on when the sheet is closed.
pub live is_ticking = clock.is_running and sheets.current is none

pub fn play_or_pause() {
  if clock.is_just_called() { return }
  if clock.is_running or game.watch.is_over() { clock.stop() } else { clock.start() }
  game.save_or_follow_other_tab()

  // If it followed, the clock has stopped again, and the other tab keeps the watch.
  if clock.is_running { game.stop_other_tabs() }
}

task keep_time {
  run while @is_ticking

  loop {
    await sleep(clock.pace.tick_time)
    reasons = game.tick(call_switches.wanted)
    stop_for_report()
    if not reasons.is_empty() { clock.stop_for_call(reasons) }
    if is_save_due() { game.save_or_follow_other_tab() }
  }
}

fn stop_for_report() {
  report = sheets.report_due(game.works.now) else return
  clock.stop()
  sheets.open(report)
}

// A running game is saved on each of its hours, and when it stops.
fn is_save_due() -> Bool { game.works.now % calendar.hour == 0 or not clock.is_running }

// Nothing should befall the town while nobody is looking.
task pause_when_hidden {
  loop {
    await Window.wait_for(["visibilitychange"])
    if clock.is_running and not Window.is_visible() {
      clock.stop()
      game.save_or_follow_other_tab()
    }
  }
}
