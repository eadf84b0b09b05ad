// A post is one berth in the flume: its clam, the clam's rota, and what its pen has drawn.
import ./calendar { Shift, Tick }
import ./clam { Clam, Shell, Surroundings }
import ./river { Water }

// What the pen drew in one tick.
pub data Reading { shell: Shell, is_resting: Bool }

pub fn Reading.is_shut(self) -> Bool { @shell is :shut(_) }

// All that decides who is on duty at some moment, apart from the posts themselves.
pub data Muster { shift: Shift, is_all_hands: Bool = false }

// All that a post is given in one tick. Its clam meets the flume's water only if it's on duty.
pub data Conditions { tick: Tick, muster: Muster, flume_water: Water, is_shaking: Bool }

pub type Feeder = keeper | porter

pub data Post {
  clam: Clam,
  // Whether the clam rests in each shift of the day.
  rota: [Bool; 4] = [false; 4],
  is_left_to_porter: Bool = false,
  // The porter answers for a meal of its own wearing off at rest. That ends when the keeper gives
  // the next meal, or edits the rota that the porter went by.
  porter_answers_for_meal: Bool = false,
  // There's a reading for each tick that has passed.
  trace: List<Reading> = [],
  meals: List<Tick> = [],
}

pub fn Post.rests_in(self, shift: Shift) -> Bool { @rota[Int(shift)] }

// A porter's meal never leaves a clam full on duty, so All hands waits until one has worn off.
pub fn Post.is_excused(self) -> Bool { @porter_answers_for_meal and @clam.full_for > 0 }

pub fn Post.is_resting(self, muster: Muster) -> Bool {
  @rests_in(muster.shift) and (not muster.is_all_hands or @is_excused())
}

// For how many ticks the shell has been shut, without a break, up to now.
pub fn Post.shut_for(self) -> Size {
  claim result <= @trace.size
  claim every i in @trace.size - result..@trace.size { @trace[i].is_shut() }
  claim result == @trace.size or not @trace[@trace.size - result - 1].is_shut()

  last_open = @trace.find_last_where(reading => not reading.is_shut()) else return @trace.size
  @trace.size - last_open - 1
}

// How many of those ticks have come since its last reading at rest.
pub fn Post.shut_on_duty_for(self) -> Size {
  last_break = @trace.find_last_where(reading => reading.is_resting or not reading.is_shut())
    else return @trace.size
  @trace.size - last_break - 1
}

// Lives through one tick. A resting clam is lifted out of the flume into a dish of spring water, so
// the river doesn't reach it, though a truck still does.
pub fn Post.live(edit self, conditions: Conditions) {
  claim @has_lived(old self, conditions)

  // No clam is upset by water that isn't there, or that it has been lifted out of.
  claim if @trace[@trace.size - 1].shell == :shut(:water) {
    conditions.flume_water != :clear and not (old self).is_resting(conditions.muster)
  }

  // A truck shuts every clam but the stoic, even one that's resting.
  claim if conditions.is_shaking and @clam.quirk != :stoic {
    @trace[@trace.size - 1].shell is :shut(_)
  }

  Conditions { tick, muster, flume_water, is_shaking } = conditions
  is_resting = @is_resting(muster)
  water = if is_resting { Water.clear } else { flume_water }
  (clam, shell) = @clam.live(Surroundings { tick, water, is_shaking, is_resting })
  @clam = clam
  @trace.push(Reading { shell, is_resting })
}

// Whether this is what `before` becomes in one tick, given these conditions and nothing else.
pub spec fn Post.has_lived(self, before: Post, conditions: Conditions) -> Bool {
  Conditions { tick, muster, flume_water, is_shaking } = conditions
  is_resting = before.is_resting(muster)
  water = if is_resting { Water.clear } else { flume_water }
  (clam, shell) = before.clam.live(Surroundings { tick, water, is_shaking, is_resting })
  @clam == clam
    and @trace == before.trace + [Reading { shell, is_resting }]
    and @rota == before.rota
    and @is_left_to_porter == before.is_left_to_porter
    and @porter_answers_for_meal == before.porter_answers_for_meal
    and @meals == before.meals
}

pub fn Post.feed(edit self, now: Tick, feeder: Feeder) {
  claim @was_fed(old self, now, feeder)

  if not @clam.has_appetite() { return }
  @clam = @clam.fed()
  @porter_answers_for_meal = feeder == :porter
  @meals.push(now)
}

// Whether this is what `before` becomes when it's offered a meal. Only one that's eaten is marked.
pub spec fn Post.was_fed(self, before: Post, now: Tick, feeder: Feeder) -> Bool {
  @clam == before.clam.fed()
    and @meals == (if @clam == before.clam { before.meals } else { before.meals + [now] })
    and @porter_answers_for_meal
      == (if @clam == before.clam { before.porter_answers_for_meal } else { feeder == :porter })
    and @trace == before.trace
    and @rota == before.rota
    and @is_left_to_porter == before.is_left_to_porter
}

// Whether this is `before` with that one shift of its rota set. Nothing else changes, except that
// the porter no longer answers for its last meal.
pub spec fn Post.was_rostered(self, before: Post, shift: Shift, is_resting: Bool) -> Bool {
  self == Post { ..before, rota: @rota, porter_answers_for_meal: false }
    and @rests_in(shift) == is_resting
    and every other: Shift { other == shift or @rests_in(other) == before.rests_in(other) }
}
