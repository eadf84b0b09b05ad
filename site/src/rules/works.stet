// The waterworks as a whole: the river, the eight posts, the alarm and the town's gate.
import ./alarm { Dials }
import ./calendar { Shift, Tick }
import ./post { Post }
import ./river { Berth, Place, River, Water, berth_count, gate_place }

// After an alarm, the gate stays shut until all that was in the works has gone down the drain.
pub const flush_length = 12

pub type Works {
  pub readonly river: River,
  pub readonly posts: List<Post>,
  pub readonly dials: Dials = Dials { quorum: 4, wait: 4 },
  // The number of ticks that have passed.
  pub readonly now: Tick = 0,
  // Whether the alarm was sounding as each of those ticks began.
  pub readonly alarms: List<Bool> = [],
}
  claim @posts.size == berth_count and @alarms.size == @now
  claim every post in @posts { post.trace.size == @now }

pub fn Works.new(take river: River, take posts: List<Post>) -> Works {
  require posts.size == berth_count and posts.all(post => post.trace.is_empty())

  Works { river, posts }
}

pub fn Works.shift(self) -> Shift { calendar.shift_at(@now) }

pub fn Works.is_resting(self, berth: Berth) -> Bool { @posts[berth].rests_in(@shift()) }

pub fn Works.counts(self, berth: Berth) -> Bool {
  claim if @is_resting(berth) { not result }

  alarm.counts(@posts[berth], @dials.wait, @shift())
}

pub fn Works.is_sounding(self) -> Bool {
  claim result
    == (@posts.count(
      post => not post.rests_in(@shift()) and alarm.has_stayed_shut(post, @dials.wait)
    ) >= @dials.quorum)

  alarm.is_sounding(@posts, @dials, @shift())
}

pub fn Works.tick(edit self) {
  require @now < calendar.season
  claim @now == old @now + 1 and @alarms == old @alarms + [(old self).is_sounding()]
  claim @river == old @river and @dials == old @dials

  // Each clam is given the water at its own berth, and nothing about any other clam.
  claim every berth in 0..berth_count {
    @posts[berth].has_lived(
      (old @posts)[berth],
      old @now,
      @river.water_at(berth, old @now),
      @river.trucks.has(old @now),
    )
  }

  is_sounding = @is_sounding()
  is_shaking = @river.trucks.has(@now)
  for berth in 0..berth_count {
    @posts[berth].live(@now, @river.water_at(berth, @now), is_shaking)
  }

  @alarms.push(is_sounding)
  @now += 1
}

pub fn Works.feed(edit self, berth: Berth) {
  claim @now == old @now and @alarms == old @alarms
  claim every other in 0..berth_count { other == berth or @posts[other] == (old @posts)[other] }

  @posts[berth].feed(@now)
}

pub fn Works.set_rest(edit self, berth: Berth, shift: Shift, is_resting: Bool) {
  claim @now == old @now and @posts[berth].rests_in(shift) == is_resting
  claim every other in 0..berth_count { other == berth or @posts[other] == (old @posts)[other] }
  claim @posts[berth].trace == (old @posts)[berth].trace

  @posts[berth].rota[Int(shift)] = is_resting
}

pub fn Works.set_dials(edit self, dials: Dials) {
  claim identical(self, Works { ..old self, dials })

  @dials = dials
}

// Whether the gate was shut during a tick that has passed.
pub fn Works.was_gate_shut(self, tick: Tick) -> Bool {
  require tick < @now
  claim result == any earlier in 0..=tick { tick - earlier < flush_length and @alarms[earlier] }

  @alarms[max(tick + 1 - flush_length, 0)..tick + 1].has(true)
}

// Whether it will be shut during the coming tick.
pub fn Works.is_gate_shut(self) -> Bool {
  @is_sounding() or @alarms[max(@now + 1 - flush_length, 0)..].has(true)
}

// The water that went on to the town during a tick that has passed, if any did.
pub fn Works.delivered(self, tick: Tick) -> Water? {
  require tick < @now

  if @was_gate_shut(tick) { none } else { @river.water_at(gate_place, tick) }
}

// Take any water that was short of the gate in the tick before an alarm. When the current has
// brought it to the gate, the town is given none of it.
pub proof fn protects_the_town(works: Works, alarm_tick: Tick, place: Place) {
  spec at_gate = alarm_tick - 1 + gate_place - place

  require place < gate_place and at_gate < works.now and works.alarms[alarm_tick]

  claim works.delivered(at_gate) is none
}
