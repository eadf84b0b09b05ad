// Whether the game's clock is running, how fast, and why it has stopped. timekeeper.stet moves it.
import ./rules/calls { CallReason }

pub table Pace | label: Str | tick_time: Duration {
  slow         | "Slow"     | 400ms
  brisk        | "Brisk"    | 150ms
  fast         | "Fast"     | 50ms
}

// For this long after a call has stopped the clock, a press of Play was probably meant for Pause.
const reaction_time = 500ms

// A call has the real time at which it stopped the clock, and those of its reasons that are left.
type State = running | paused | called(at: MonotonicTime, reasons: List<CallReason>)

pub var pace = Pace.slow
var state = State.paused

pub live is_running = @state is :running

// Why the porter has stopped the clock. This is empty unless it has.
pub live reasons: List<CallReason> = if @state is :called(_, reasons) { reasons } else { [] }

pub fn set_pace(pace: Pace) { @pace = pace }

pub fn start() { @state = :running }

// This takes down any call, but doesn't cut short the reaction time after it.
pub fn stop() {
  @state = if @state is :called(at, _) { :called(at, []) } else { :paused }
}

pub fn stop_for_call(take reasons: List<CallReason>) {
  @state = :called(Clock.monotonic(), reasons)
}

pub fn is_just_called() -> Bool {
  @state is :called(at, _) and Clock.monotonic() - at < reaction_time
}

// Leaves the call, if there is one, with just these of its reasons.
pub fn keep_reasons(take reasons: List<CallReason>) {
  if @state is :called(at, _) { @state = :called(at, reasons) }
}
