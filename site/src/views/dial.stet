// A slider that a scroll can start on. The browser's own moves as soon as a finger lands, so the
// style sheet keeps fingers from that, and a sideways drag is followed here.
import ../game

// A finger that has gone this many pixels further across than up or down isn't scrolling, since
// the browser would have taken it over by then.
const past_scrolling = 20.0

// One that lifts after going this far may have moved too much for the browser to call it a tap.
const past_tapping = 8.0

type Finger = away | landed(x: F64, y: F64) | dragging

// Its settings run from 1 to `most`.
pub view Dial(most: Int, setting: Int, on.turn: Int, ...input) {
  var finger = Finger.away

  fn follow(event: PointerEvent, least_drag: F64) {
    if @finger is :landed(x, y) {
      across = (event.client_x - x).abs() - (event.client_y - y).abs()
      if across >= least_drag { @finger = :dragging }
    }

    if @finger != :dragging or game.watch.is_over() { return }
    nearest = (1.0 + F64(most - 1) * event.x / event.width).round().to_int_clamped(1, most)
    if nearest != setting { on.turn(nearest) }
  }

  <input
    type="range"
    min="1"
    max={most}
    disabled={game.watch.is_over()}
    value={setting}
    on.input={on.turn(value)}
    on.pointerdown={
      if event.touch or event.pen { @finger = :landed(event.client_x, event.client_y) }
    }
    on.pointermove={follow(event, past_scrolling)}
    on.pointerup={
      follow(event, past_tapping)
      @finger = :away
    }
    on.pointercancel={@finger = :away}
    ...
  />
}
