// The game that's being played: its clock, and its copy in the browser's storage.
import storage
import widgets/dialog
import ./call_switches
import ./rules/calendar
import ./rules/calls { Reason }
import ./rules/river { berth_count }
import ./rules/watch { Diary, Order, Watch, replay }
import ./sheets

pub table Pace | label: Str | tick_time: Duration {
  slow         | "Slow"     | 400ms
  brisk        | "Brisk"    | 150ms
  fast         | "Fast"     | 50ms
}

// For this long after a call has stopped the clock, a press of Play was probably meant for Pause.
const reaction_time = 500ms

live saved = storage.slot("clam-watch", Diary { seed: 0 }, on.outside_change: follow_other_tab())

// Starting the clock doesn't change the save, so the other tabs hear of it by this count.
live starts = storage.slot("clam-watch-starts", 0, on.outside_change: follow_other_tab())

pub var watch = replay(@saved.found else Diary { seed: new_seed() })
pub var pace = Pace.slow
pub var is_running = false

// Whether this season was dealt in place of a save that couldn't be read, and is still untouched.
pub var is_save_lost = @saved.is_unreadable

// Why the porter has stopped the clock. This is empty unless it has.
pub var reasons: List<Reason> = []

// When the porter last stopped the clock, in real time.
var called_at: MonotonicTime? = none

pub live works = @watch.works
pub live is_ticking = @is_running and sheets.current is none

fn new_seed() -> Int { Random.below(1_000_000_000) }

fn save() {
  // If the tab has missed a save, this runs follow_other_tab, and the newer game is kept.
  @saved.read_again()
  @saved.set(@watch.diary())
  @is_save_lost = false
}

pub action start_over() {
  skip if running

  is_sure = await dialog.confirm(
    "Start a new season?",
    detail: "These clams and your notes on them will be gone.",
    accept: "Start over",
    is_destructive: true,
  )
  if is_sure { start_season() }
}

pub fn start_season() {
  @watch = Watch(new_seed())
  @is_running = false
  @reasons = []
  sheets.close()
  save()
}

// Only one tab can keep the watch, so this one stops and shows what the other has done.
fn follow_other_tab() {
  diary = @saved.found else return
  @is_running = false
  @reasons = []
  @is_save_lost = false
  @watch = replay(diary)
  sheets.reset_for(@watch)
}

pub fn give(order: Order) {
  @watch.obey(order)
  @reasons = calls.still_true(@reasons, @watch.works)
  save()
}

// The eight orders are saved together, so that no tab ever has just some of them.
pub fn leave_all_to_porter(is_left: Bool) {
  for berth in 0..berth_count { @watch.obey(:leave_to_porter(berth, is_left)) }
  save()
}

pub fn call_or_stand_down() {
  give(if @works.is_all_hands() { :stand_down } else { :all_hands })
}

pub fn play_or_pause() {
  if @called_at is some(called_at) and Clock.monotonic() - called_at < reaction_time { return }
  @is_running = not @is_running and not @watch.is_over()
  @reasons = []
  save()
  if @is_running { @starts.change(it => it = it +% 1) }
}

fn pause() {
  if not @is_running { return }
  @is_running = false
  save()
}

pub fn set_pace(pace: Pace) { @pace = pace }

// The first clams can be studied before anything is pressed. A save that can't be read is left
// until the keeper does something, since a newer version of the page may be using it.
task save_first_season {
  if @saved.found is none and not @saved.is_unreadable { save() }
}

task open_report_if_due { sheets.reset_for(@watch) }

task keep_time {
  run while @is_ticking

  loop {
    await sleep(@pace.tick_time)
    @reasons = calls.tick(edit @watch, call_switches.wanted)
    if not @reasons.is_empty() {
      @called_at = Clock.monotonic()
      pause()
    }

    if @watch.works.now % calendar.hour == 0 { save() }
    if sheets.report_due(@watch) is some(due) {
      pause()
      sheets.open(due)
    }
  }
}

// Nothing should befall the town while nobody is looking.
task pause_when_hidden {
  loop {
    await Window.wait_for(["visibilitychange"])
    if not Window.is_visible() { pause() }
  }
}
