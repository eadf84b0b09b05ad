// One clam, and how it decides whether to be open. It knows nothing of the others, or of the alarm.
import ./calendar { Tick, day, hour }
import ./quirk { Quirk }
import ./river { Water }

pub const full_level = 1000
pub const low_level = 200
pub const sated_level = 700

// The energy that a tick of rest gives back. One shift a day makes up for the other three.
const recovery = 10

// A hungry clam goes on feeding for this much longer before it shuts for the water.
const hunger_delay = hour

pub type Level = Int where 0 <= it <= full_level

// How far a shell is open, in percent.
pub type Gape = Int where 30 <= it <= 100

pub table ShutReason | label: Str {
  water              | "water!"
  startled           | "startled"
  full               | "full"
  sleepy             | "asleep"
}

pub type Shell = open(Gape) | shut(ShutReason)

// All that a clam can sense in one tick.
pub data Surroundings { tick: Tick, water: Water, is_shaking: Bool, is_resting: Bool }

pub type Clam {
  pub readonly quirk: Quirk,
  // The time of day at which its nap begins, give or take 20 minutes.
  pub readonly bedtime: Tick,
  pub readonly food: Level,
  pub readonly energy: Level = full_level,
  pub readonly full_for: Size = 0,
  pub readonly startled_for: Size = 0,
  // How long it has been in water that it dislikes.
  pub readonly bothered_for: Tick = 0,
  // Whether it has shut for that water.
  pub readonly is_upset: Bool = false,
}

pub fn Clam.new(quirk: Quirk, bedtime: Tick, food: Level) -> Clam { Clam { quirk, bedtime, food } }

pub fn Clam.is_hungry(self) -> Bool { @food < low_level }

pub fn Clam.is_tired(self) -> Bool { @energy < low_level }

pub fn Clam.has_appetite(self) -> Bool { @food < sated_level }

// A clam that has no appetite leaves the food.
pub fn Clam.fed(self) -> Clam {
  // A meal fills a clam up, and changes nothing else about it.
  claim result == Clam { ..self, food: result.food, full_for: result.full_for }
  claim if @food < sated_level {
    result.food == full_level and result.full_for == quirk.meal_length(@quirk)
  } else {
    result == self
  }

  if not @has_appetite() { return self }
  Clam { ..self, food: full_level, full_for: quirk.meal_length(@quirk) }
}

// Returns the clam as it is after one more tick, and what its shell did during that tick.
pub fn Clam.live(self, around: Surroundings) -> (Clam, Shell) {
  claim never panics

  // A clam is never shut without a cause in its own body, or in what has reached it.
  claim match result.1 {
    :shut(:water) => around.water.is_bad or (around.water == :cloudy and @quirk == :fussy)
    :shut(:startled) => around.is_shaking or @startled_for > 0
    :shut(:full) => @full_for > 0
    :shut(:sleepy) => @is_napping(around.tick) or @is_tired()
    :open(_) => @full_for == 0 and not @is_napping(around.tick)
  }

  // Even a hungry stoic shuts after two hours in a spill.
  claim if around.water == :tainted and @bothered_for + 1 >= 2 * hour { result.1 == :shut(:water) }

  // And it's never open when it has a cause. If it has several, the first of these is its reason.
  spec is_upset = @is_upset_by(around.water)
  spec is_full = @full_for > 0
  spec is_asleep = @is_napping(around.tick) or (@energy < low_level and @is_drowsy_at(around.tick))
  spec fright = if around.is_shaking { quirk.fright_length(@quirk) } else { @startled_for }
  claim match result.1 {
    :shut(:water) => is_upset
    :shut(:full) => is_full and not is_upset
    :shut(:sleepy) => is_asleep and not (is_upset or is_full)
    :shut(:startled) => fright > 0 and not (is_upset or is_full or is_asleep)
    :open(_) => not (is_upset or is_full or is_asleep or fright > 0)
  }

  // It stays the same clam. A meal and a fright wear off, and it forgets water that has gone by.
  spec after = result.0
  claim after.quirk == @quirk and after.bedtime == @bedtime
  claim after.full_for == max(@full_for - 1, 0) and after.startled_for == max(fright - 1, 0)
  claim after.bothered_for
    == (if quirk.minds(@quirk, around.water) { min(@bothered_for + 1, calendar.season) } else { 0 })
  claim after.is_upset == is_upset

  // It grows hungry all the time, and tired only on duty.
  claim after.food == max(@food - quirk.appetite(@quirk), 0)
  claim after.energy
    == (@energy + (if around.is_resting { recovery } else { -quirk.strain(@quirk) })).clamp(
      0,
      full_level,
    )

  var clam = self
  clam.sense(around)
  shell = clam.shell(around)
  clam.age(around.is_resting)
  (clam, shell)
}

// Whether this water has already upset it, or one more tick of it uses up its patience. A hungry
// clam has an hour more of that.
pub spec fn Clam.is_upset_by(self, water: Water) -> Bool {
  quirk.patience(@quirk, water) is some(patience)
    and (@is_upset or @bothered_for + 1 >= patience + (if @food < low_level { hour } else { 0 }))
}

// Whether it would sleep now if it were tired, as it then does for two hours in every three.
pub spec fn Clam.is_drowsy_at(self, tick: Tick) -> Bool { (tick + @bedtime) / hour % 3 != 2 }

fn Clam.sense(edit self, around: Surroundings) {
  if around.is_shaking { @startled_for = quirk.fright_length(@quirk) }
  is_bothered = quirk.patience(@quirk, around.water) is not none
  @bothered_for = if is_bothered { min(@bothered_for + 1, calendar.season) } else { 0 }
  @is_upset = is_bothered and (@is_upset or @has_had_enough_of(around.water))
}

fn Clam.shell(self, around: Surroundings) -> Shell {
  if @is_upset { return :shut(:water) }
  if @full_for > 0 { return :shut(:full) }
  if @is_napping(around.tick) or @is_nodding_off(around.tick) { return :shut(:sleepy) }
  if @startled_for > 0 { return :shut(:startled) }
  :open(@gape(around.tick))
}

fn Clam.age(edit self, is_resting: Bool) {
  @full_for = max(@full_for - 1, 0)
  @startled_for = max(@startled_for - 1, 0)
  @food = max(@food - quirk.appetite(@quirk), 0)
  @energy = if is_resting {
    min(@energy + recovery, full_level)
  } else {
    max(@energy - quirk.strain(@quirk), 0)
  }
}

fn Clam.has_had_enough_of(self, water: Water) -> Bool {
  patience = quirk.patience(@quirk, water) else return false
  @bothered_for >= patience + (if @is_hungry() { hunger_delay } else { 0 })
}

pub fn Clam.is_napping(self, tick: Tick) -> Bool {
  // A nap begins within 20 minutes of bedtime, and lasts as long as the quirk says.
  spec since_bedtime = tick % day - @bedtime
  claim if result {
    -2 <= since_bedtime < quirk.nap_length(@quirk) + 2 and @quirk != :wakeful
  }

  claim if 2 <= since_bedtime < quirk.nap_length(@quirk) - 2 { result }

  drift = (tick / day * 3 + @bedtime) % 5 - 2
  0 <= tick % day - (@bedtime + drift) < quirk.nap_length(@quirk)
}

// A tired clam sleeps for two hours in every three.
fn Clam.is_nodding_off(self, tick: Tick) -> Bool {
  @is_tired() and (tick + @bedtime) % (3 * hour) < 2 * hour
}

// An open shell sways and trembles as it pumps, and droops as its owner tires.
fn Clam.gape(self, tick: Tick) -> Gape {
  sway = ((tick + 5 * @bedtime) % 26 - 13).abs()
  tremble = (tick + @bedtime) * (tick + 37) % 101 % 18
  30 + @energy / 25 + sway + tremble
}

// A clam as it is after it has lived through each of these in turn.
pub spec fn after_living(clam: Clam, spell: [Surroundings]) -> Clam {
  latest = spell.last() else return clam
  after_living(clam, spell[..spell.size - 1]).live(latest).0
}

// Whatever state it's in, a clam doesn't sit open in a flood or a spill. It's shut for the water
// after two hours, or 30 minutes if it's fed and isn't the stoic. Only the mudlark ignores floods.
pub proof fn bad_water_shuts_it(clam: Clam, spell: [Surroundings], next: Surroundings) {
  require every around in spell { around.water == next.water }
  require next.water == :tainted or (next.water == :muddy and clam.quirk != :mudlark)

  spec soaked = after_living(clam, spell)
  spec is_alert = clam.quirk != :stoic and soaked.food >= low_level
  claim if spell.size + 1 >= (if is_alert { hour / 2 } else { 2 * hour }) {
    soaked.live(next).1 == :shut(:water)
  }

  remembers_the_water(clam, spell, next.water)
}

// A clam never takes back a warning. Once it has shut for the water, it stays shut for as long as
// that water is on it, whatever else befalls it and whether or not it's fed.
pub proof fn stays_shut(clam: Clam, first: Surroundings, next: Surroundings) {
  require clam.live(first).1 == :shut(:water) and next.water == first.water

  spec shut = clam.live(first).0
  claim shut.live(next).1 == :shut(:water) and shut.fed().live(next).1 == :shut(:water)
}

proof fn remembers_the_water(clam: Clam, spell: [Surroundings], water: Water) {
  require quirk.minds(clam.quirk, water) and every around in spell { around.water == water }

  claim after_living(clam, spell).quirk == clam.quirk
  claim after_living(clam, spell).bothered_for >= min(spell.size, calendar.season)
}
