// The waterworks as a whole: the river, the eight posts, the alarm and the town's gate.
import ./alarm { Dials }
import ./calendar { Shift, Tick }
import ./porter
import ./post { Conditions, Muster, Post }
import ./river { Berth, Place, River, Water, berth_count, gate_place }

// After an alarm, the gate stays shut until all that was in the works has gone down the drain.
pub const flush_length = 12

pub const all_hands_length = 2 * calendar.hour

pub const first_dials = Dials { quorum: 4, wait: 4 }

pub type Works {
  pub readonly river: River,
  pub readonly posts: List<Post>,
  pub readonly dials: Dials = first_dials,
  // All hands is on until this many ticks have passed.
  pub readonly all_hands_until: Tick = 0,
  // The number of ticks that have passed.
  pub readonly now: Tick = 0,
  // Whether the alarm was sounding as each of those ticks began.
  pub readonly alarms: List<Bool> = [],
}
  claim @posts.size == berth_count and @alarms.size == @now
  claim every post in @posts { post.trace.size == @now }

pub fn Works.new(take river: River, take posts: List<Post>) -> Works {
  require posts.size == berth_count and posts.all(post => post.trace.is_empty())

  Works { river, posts }
}

pub fn Works.shift(self) -> Shift { calendar.shift_at(@now) }

pub fn Works.is_all_hands(self) -> Bool { @now < @all_hands_until }

pub fn Works.muster(self) -> Muster { Muster { shift: @shift(), is_all_hands: @is_all_hands() } }

pub fn Works.is_resting(self, berth: Berth) -> Bool { @posts[berth].is_resting(@muster()) }

// The alarm's rule for one clam: it's on duty now, and has stayed shut on duty for the chosen wait.
pub spec fn Works.is_counted(self, berth: Berth) -> Bool {
  post = @posts[berth]
  not post.is_resting(@muster()) and alarm.has_stayed_shut(post, @dials.wait)
}

pub fn Works.counts(self, berth: Berth) -> Bool {
  claim result == @is_counted(berth)

  alarm.counts(@posts[berth], @dials.wait, @muster())
}

pub fn Works.is_sounding(self) -> Bool {
  spec muster = Muster { shift: calendar.shift_at(@now), is_all_hands: @now < @all_hands_until }
  claim result
    == (@posts.count(
      post => not post.is_resting(muster) and alarm.has_stayed_shut(post, @dials.wait)
    ) >= @dials.quorum)

  alarm.is_sounding(@posts, @dials, @muster())
}

pub fn Works.tick(edit self) {
  require @now < calendar.season
  claim @has_ticked(old self)

  // The gate does what the panel said that it would, and what has been delivered stays delivered.
  claim @was_gate_shut(old @now) == (old self).is_gate_shut()
  claim every tick in 0..old @now { @delivered(tick) == (old self).delivered(tick) }

  is_sounding = @is_sounding()
  is_shaking = @river.trucks.has(@now)
  muster = @muster()
  for berth in 0..berth_count {
    flume_water = @river.water_at(berth, @now)
    porter.serve(edit @posts[berth], @now, muster)
    @posts[berth].live(Conditions { tick: @now, muster, flume_water, is_shaking })
  }

  @alarms.push(is_sounding)
  @now += 1
}

// Whether this is what `before` becomes in one tick. Each clam is given any meal that it's due from
// the porter, and the water at its own berth, and nothing about any other clam.
pub spec fn Works.has_ticked(self, before: Works) -> Bool {
  @now == before.now + 1
    and @alarms == before.alarms + [before.is_sounding()]
    and @river == before.river
    and @dials == before.dials
    and @all_hands_until == before.all_hands_until
    and every berth in 0..berth_count {
      porter.has_dined_and_lived(@posts[berth], before.posts[berth], Conditions {
        tick: before.now,
        muster: Muster {
          shift: calendar.shift_at(before.now),
          is_all_hands: before.is_all_hands(),
        },
        flume_water: @river.water_at(berth, before.now),
        is_shaking: @river.trucks.has(before.now),
      })
    }
}

// Whether everything in the works is as it was, but for this one post.
pub spec fn Works.differs_only_at(self, before: Works, berth: Berth) -> Bool {
  @river == before.river
    and @dials == before.dials
    and @all_hands_until == before.all_hands_until
    and @now == before.now
    and @alarms == before.alarms
    and every other in 0..berth_count { other == berth or @posts[other] == before.posts[other] }
}

// Whether this is `before` with these dials, and nothing else changed.
pub spec fn Works.was_dialed(self, before: Works, dials: Dials) -> Bool {
  self == Works { ..before, dials }
}

// Whether this is `before` with All hands on until then, and nothing else changed.
pub spec fn Works.was_mustered(self, before: Works, until: Int) -> Bool {
  @all_hands_until == until and self == Works { ..before, all_hands_until: @all_hands_until }
}

pub fn Works.feed(edit self, berth: Berth) {
  claim @differs_only_at(old self, berth)
    and @posts[berth].was_fed((old @posts)[berth], @now, :keeper)

  @posts[berth].feed(@now, :keeper)
}

pub fn Works.set_rest(edit self, berth: Berth, shift: Shift, is_resting: Bool) {
  claim @differs_only_at(old self, berth)
  claim @posts[berth].was_rostered((old @posts)[berth], shift, is_resting)

  @posts[berth].rota[Int(shift)] = is_resting
  @posts[berth].porter_answers_for_meal = false
}

pub fn Works.leave_to_porter(edit self, berth: Berth, is_left: Bool) {
  claim @differs_only_at(old self, berth)
  claim @posts[berth] == Post { ..(old @posts)[berth], is_left_to_porter: is_left }

  @posts[berth].is_left_to_porter = is_left
}

pub fn Works.set_dials(edit self, dials: Dials) {
  claim identical(self, Works { ..old self, dials })

  @dials = dials
}

// Like everything else, All hands ends with the season.
pub fn Works.call_all_hands(edit self) {
  @all_hands_until = min(@now + all_hands_length, calendar.season)
}

pub fn Works.stand_down(edit self) { @all_hands_until = 0 }

// The gate is shut during a tick if the alarm sounded then, or less than two hours before.
pub spec fn is_flushing(alarms: [Bool], tick: Int) -> Bool {
  any earlier, did_sound in alarms { did_sound and 0 <= tick - earlier < 2 * calendar.hour }
}

// Whether the gate was shut during a tick that has passed.
pub fn Works.was_gate_shut(self, tick: Tick) -> Bool {
  require tick < @now
  claim result == is_flushing(@alarms, tick)

  @alarms[max(tick + 1 - flush_length, 0)..tick + 1].has(true)
}

// Whether it will be shut during the coming tick.
pub fn Works.is_gate_shut(self) -> Bool {
  claim result == (@is_sounding() or is_flushing(@alarms, @now))

  @is_sounding() or @alarms[max(@now + 1 - flush_length, 0)..].has(true)
}

// The water that went on to the town during a tick that has passed, if any did.
pub fn Works.delivered(self, tick: Tick) -> Water? {
  require tick < @now

  // Only an alarm keeps water from the town.
  claim (result is none) == is_flushing(@alarms, tick)
  claim if result is some(water) { water == @river.water_at(gate_place, tick) }

  if @was_gate_shut(tick) { none } else { @river.water_at(gate_place, tick) }
}

// Take any water that was short of the gate in the tick before an alarm. When the current has
// brought it to the gate, the town is given none of it.
pub proof fn protects_the_town(works: Works, alarm_tick: Tick, place: Place) {
  spec at_gate = alarm_tick - 1 + gate_place - place

  require place < gate_place and at_gate < works.now and works.alarms[alarm_tick]

  claim works.delivered(at_gate) is none
}
