// What the season sends to the waterworks: water down the river, and trucks along the road.
import ./calendar { Tick }

// Tainted water looks just like clear water, and cloudy water is harmless.
pub table Water | is_bad: Bool | title: Str {
  clear         | false        | "Clear water"
  cloudy        | false        | "Cloudy water"
  muddy         | true         | "Flood"
  tainted       | true         | "Spill"
}

// Water moves on by one place in each tick. The clams' berths are the first places in the flume,
// and a pipe leads on from there to the town's gate.
pub const berth_count = 8
pub const gate_place = 12

pub type Berth = Int where 0 <= it < berth_count
pub type Place = Int where 0 <= it <= gate_place

// A stretch of water that's at the first berth from the tick `from` until just before `to`.
pub data Surge { water: Water, from: Tick, to: Tick }

pub fn Surge.is_at(self, place: Place, tick: Int) -> Bool { @from + place <= tick < @to + place }

// The time by which all of it has gone past the gate.
pub fn Surge.gone_at(self) -> Int { @to + gate_place }

pub data River { surges: List<Surge> = [], trucks: List<Tick> = [] }

pub fn River.water_at(self, place: Place, tick: Tick) -> Water {
  // Nothing gets to a place before the current has carried it there, or stays once it has passed.
  claim result == :clear or any surge in @surges {
    surge.water == result and surge.from <= tick - place < surge.to
  }

  // Nor is water called clear while a surge of any other kind is there.
  claim if result == :clear and @surges.all(surge => surge.water != :clear) {
    every surge in @surges { tick - place < surge.from or surge.to <= tick - place }
  }

  @surges.first_where(surge => surge.is_at(place, tick))?.water else :clear
}

pub type Rain = dry | shower | downpour

// Rain upstream comes two hours ahead of the water that it stirs up. A spill gives no such warning.
pub fn River.rain_at(self, tick: Tick) -> Rain {
  match @water_at(0, min(tick + 2 * calendar.hour, calendar.season)) {
    :cloudy => :shower
    :muddy => :downpour
    :clear | :tainted => :dry
  }
}

// The water at each place is what was one place upstream a tick before.
pub proof fn flows_downstream(river: River, place: Place, tick: Tick) {
  require place < gate_place and tick < calendar.season
  claim river.water_at(place + 1, tick + 1) == river.water_at(place, tick)
}
