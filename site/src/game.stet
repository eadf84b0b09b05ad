// The game that's being played: its clock, and its copy in the browser's storage.
import widgets/dialog
import ./call_switches
import ./rules/calendar
import ./rules/calls { Reason }
import ./rules/river { berth_count }
import ./rules/watch { Diary, Order, Watch, replay }
import ./saves
import ./sheets

pub table Pace | label: Str | tick_time: Duration {
  slow         | "Slow"     | 400ms
  brisk        | "Brisk"    | 150ms
  fast         | "Fast"     | 50ms
}

// For this long after a call has stopped the clock, a press of Play was probably meant for Pause.
const reaction_time = 500ms

// Only one tab can keep the watch, so this one stops and shows what another has done.
live save = saves.slot(on.takeover: replace_game(replay(value)))

pub var watch = replay(@save.found else Diary { seed: new_seed() })
pub var pace = Pace.slow
pub var is_running = false

// Why the porter has stopped the clock. This is empty unless it has.
pub var reasons: List<Reason> = []

// When the porter last stopped the clock, in real time.
var called_at: MonotonicTime? = none

pub live works = @watch.works
pub live is_save_lost = @save.is_lost
pub live is_ticking = @is_running and sheets.current is none

fn new_seed() -> Int { Random.below(1_000_000_000) }

// A save that can't be read is left until the keeper does something, since a newer version of the
// page may be using it. A first season is saved at once, so that a reload has the same clams.
task open_page {
  sheets.reset_for(@watch)
  if @save.found is none and not @save.is_lost { save_or_follow_other_tab() }
}

// Puts another game on the page, and leaves nothing of the last one running or open.
fn replace_game(take watch: Watch) {
  @watch = watch
  @is_running = false
  @reasons = []
  sheets.reset_for(@watch)
}

// If another tab has saved since this one last heard, that game replaces this one here, and
// whatever was about to be saved is dropped.
fn save_or_follow_other_tab() {
  @save.catch_up()
  @save.write(@watch.diary())
}

pub action start_over() {
  skip if running

  is_sure = await dialog.confirm(
    "Start a new season?",
    detail: "These clams and your notes on them will be gone.",
    accept: "Start over",
    is_destructive: true,
  )
  if is_sure { start_season() }
}

// This doesn't ask. A claim in app.stet names it, and proves that it's only reached after a yes.
fn start_season() {
  replace_game(Watch(new_seed()))
  save_or_follow_other_tab()
}

pub fn give(order: Order) {
  @watch.obey(order)
  @reasons = calls.still_true(@reasons, @watch.works)
  save_or_follow_other_tab()
}

// The eight orders are saved together, so that no tab ever has just some of them.
pub fn leave_all_to_porter(is_left: Bool) {
  for berth in 0..berth_count { @watch.obey(:leave_to_porter(berth, is_left)) }
  save_or_follow_other_tab()
}

pub fn call_or_stand_down() {
  give(if @works.is_all_hands() { :stand_down } else { :all_hands })
}

pub fn play_or_pause() {
  if @called_at is some(called_at) and Clock.monotonic() - called_at < reaction_time { return }
  @is_running = not @is_running and not @watch.is_over()
  @reasons = []
  save_or_follow_other_tab()
  if @is_running { @save.announce_start() }
}

fn pause() {
  if not @is_running { return }
  @is_running = false
  save_or_follow_other_tab()
}

pub fn set_pace(pace: Pace) { @pace = pace }

task keep_time {
  run while @is_ticking

  loop {
    await sleep(@pace.tick_time)
    @reasons = calls.tick(edit @watch, call_switches.wanted)
    if not @reasons.is_empty() {
      @called_at = Clock.monotonic()
      pause()
    }

    if @watch.works.now % calendar.hour == 0 { save_or_follow_other_tab() }
    if sheets.report_due(@watch) is some(due) {
      pause()
      sheets.open(due)
    }
  }
}

// Nothing should befall the town while nobody is looking.
task pause_when_hidden {
  loop {
    await Window.wait_for(["visibilitychange"])
    if not Window.is_visible() { pause() }
  }
}
