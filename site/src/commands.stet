// The keyboard's shortcuts. The help sheet lists them from here too.
import widgets/shortcuts { Command }
import ./bell
import ./game
import ./rules/colony { names }
import ./rules/river { Berth, berth_count }
import ./sheets
import ./timekeeper

pub type Action = play_or_pause | all_hands | help | feed(Berth)

pub const commands: List<Command<Action>> = [
  Command { id: Action.play_or_pause, label: "Play or pause", keys: "p" },
  Command { id: Action.all_hands, label: "All hands, or stand down", keys: "a" },
  Command { id: Action.help, label: "How to play", keys: "?" },
]
  + List.filled_by(berth_count, berth => Command {
    id: Action.feed(berth),
    label: "Feed {names[berth]}",
    keys: "{berth + 1}",
  })

var listener = shortcuts.Listener()

pub fn play_or_pause() {
  bell.wake()
  timekeeper.play_or_pause()
}

pub fn press(event: KeyEvent) {
  pressed = @listener.press(event, commands) else return
  if event.repeat { return }
  match pressed {
    :play_or_pause => play_or_pause()
    :all_hands => game.call_or_stand_down()
    :help => sheets.open(:help)
    :feed(berth) => game.give(:feed(berth))
  }
}
