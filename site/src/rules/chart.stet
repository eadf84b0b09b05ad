// Works out what goes on the chart paper, for the ticks from `from` until just before `to`.
import ./calendar { Tick }
import ./clam { Shell, ShutReason }
import ./river { Berth, Water }
import ./works { Works }

// A run of ticks that all have the same value.
pub data Span<T> { from: Int, to: Int, value: T }

fn spans<T: Equal + Copy + Owned>(from: Tick, to: Tick, value_at: fn(Tick) -> T?) -> List<Span<T>> {
  var found = List<Span<T>>()
  for tick in from..to {
    value = value_at(tick) else continue
    if found.last() is some(last) and last.to == tick and last.value == value {
      found[found.size - 1].to += 1
    } else {
      found.push(Span { from: tick, to: tick + 1, value })
    }
  }

  found
}

fn spans_where(from: Tick, to: Tick, holds: fn(Tick) -> Bool) -> List<Span<Bool>> {
  spans(from, to, tick => if holds(tick) { some(true) } else { none })
}

pub fn rests(works: Works, berth: Berth, from: Tick, to: Tick) -> List<Span<Bool>> {
  spans_where(from, to, tick => works.posts[berth].trace[tick].is_resting)
}

pub fn alarms(works: Works, from: Tick, to: Tick) -> List<Span<Bool>> {
  spans_where(from, to, tick => works.alarms[tick])
}

pub fn closings(works: Works, berth: Berth, from: Tick, to: Tick) -> List<Span<ShutReason>> {
  spans(from, to, tick => if works.posts[berth].trace[tick].shell is :shut(why) {
    some(why)
  } else {
    none
  })
}

// The odd water that reached this clam, as far as the keeper can know.
pub fn waters(works: Works, berth: Berth, from: Tick, to: Tick) -> List<Span<Water>> {
  spans(from, to, tick => if works.posts[berth].trace[tick].is_resting {
    none
  } else {
    known_water(works, berth, tick)
  })
}

fn known_water(works: Works, berth: Berth, tick: Tick) -> Water? {
  // A spill is kept off the chart until the laboratory has reported on it.
  claim if result == :tainted {
    any surge in works.river.surges { surge.is_at(berth, tick) and surge.gone_at() <= works.now }
  }

  surge = try works.river.surges.first_where(surge => surge.is_at(berth, tick))
  if surge.water == :tainted and works.now < surge.gone_at() { none } else { surge.water }
}

// How far down a strip of paper the pen is, out of 100. A shut shell draws along the bottom.
pub fn pen_depth(shell: Shell) -> Int {
  match shell {
    :open(gape) => 86 - gape * 3 / 4
    :shut(_) => 86
  }
}

// The pen's line, as the points of an SVG polyline. Each reading is taken as its tick ends.
pub fn pen_line(works: Works, berth: Berth, from: Tick, to: Tick) -> Text {
  var points = List<Text>()
  for tick in from..to {
    points.push("{tick + 1},{pen_depth(works.posts[berth].trace[tick].shell)}")
  }

  points.join(" ")
}
