// The alarm's bell, which rings while the alarm sounds and the clock is running.
import browser
import storage
import ./game
import ./timekeeper

// A bell's overtones aren't whole multiples of its note. These are their pitches and volumes.
const partials = [(587.0, 0.07), (1174.0, 0.04), (1409.0, 0.025), (2348.0, 0.012)]

// The bell is behind a port so that a test can listen to it.
pub port Bell {
  wake()
  strike()
}

pub data BrowserBell {}

pub BrowserBell is Bell {
  fn wake(self) { open_audio() }

  fn strike(self) { play_partials() }
}

live muting = storage.slot("clam-watch-muted", false)

pub live is_muted = @muting.value
live is_ringing = timekeeper.is_ticking and game.works.is_sounding() and not @is_muted

var audio: AudioContext? = none

pub fn toggle() {
  @muting.set(not @is_muted)
  wake()
}

// A browser allows sound only after a click or a key press, so call this from one.
pub fn wake() {
  if not @is_muted { Bell.wake() }
}

task ring {
  run while @is_ringing

  loop {
    Bell.strike()
    await sleep(600ms)
  }
}

fn open_audio() {
  if @audio is none and window.supports("AudioContext") { @audio = AudioContext() }
}

fn play_partials() {
  context = @audio else return
  now = context.current_time
  for (frequency, loudness) in partials {
    tone = OscillatorNode(context, frequency: frequency)
    volume = GainNode(context)
    volume.gain.set_value_at_time(loudness, now)
    volume.gain.exponential_ramp_to_value_at_time(0.0001, now + 1.4)
    tone.connect(volume)
    volume.connect(context.destination)
    tone.start(now)
    tone.stop(now + 1.4)
  }
}
