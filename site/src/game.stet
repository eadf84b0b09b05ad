// The game that's being played. Only this file changes it: by an order, by a tick, or by putting
// another game in its place.
import widgets/dialog
import ./clock
import ./rules/calls { CallReason, Wanted }
import ./rules/river { berth_count }
import ./rules/watch { Diary, Order, replay }
import ./saves
import ./sheets

// Only one tab can keep the watch, so this one stops and shows what another has done.
live save = saves.slot(on.takeover: replace_game(value))

pub var watch = replay(@save.found else new_diary())

pub live works = @watch.works
pub live is_save_lost = @save.is_lost

fn new_diary() -> Diary { Diary { seed: Random.below(1_000_000_000) } }

// A save that can't be read is left until the keeper does something, since a newer version of the
// page may be using it. A first season is saved at once, so that a reload has the same clams.
task open_page {
  sheets.reset_at(@watch.works.now)
  if @save.found is none and not @save.is_lost { save_or_follow_other_tab() }
}

// Puts another game on the page, and leaves nothing of the last one running or open. The sheets get
// just the time, since a page copies all of a var that's passed to code that changes another.
fn replace_game(diary: Diary) {
  @watch = replay(diary)
  clock.stop()
  sheets.reset_at(@watch.works.now)
}

// If another tab has saved since this one last heard, that game replaces this one here, and
// whatever was about to be saved is dropped.
pub fn save_or_follow_other_tab() {
  @save.catch_up()
  @save.write(@watch.diary())
}

pub fn stop_other_tabs() { @save.announce_start() }

pub action start_over() {
  skip if running

  is_sure = await dialog.confirm(
    "Start a new season?",
    detail: "These clams and your notes on them will be gone.",
    accept: "Start over",
    is_destructive: true,
  )
  if is_sure { start_season() }
}

// This doesn't ask. A claim in app.stet names it, and proves that it's only reached after a yes.
fn start_season() {
  replace_game(new_diary())
  save_or_follow_other_tab()
}

pub fn give(order: Order) {
  @watch.obey(order)
  clock.keep_reasons(calls.still_true(clock.reasons, @watch.works))
  save_or_follow_other_tab()
}

// The eight orders are saved together, so that no tab ever has just some of them.
pub fn leave_all_to_porter(is_left: Bool) {
  for berth in 0..berth_count { @watch.obey(:leave_to_porter(berth, is_left)) }
  save_or_follow_other_tab()
}

pub fn call_or_stand_down() {
  give(if @works.is_all_hands() { :stand_down } else { :all_hands })
}

// Moves on by one tick, and returns the reasons to call the keeper. It doesn't save.
pub fn tick(wanted: Wanted) -> List<CallReason> { calls.tick(edit @watch, wanted) }
