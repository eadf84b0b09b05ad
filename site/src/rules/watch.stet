// A whole game. It depends only on its seed and the keeper's orders, so those are all that's saved.
import json { Json }
import ./alarm { Dials, Quorum, Wait }
import ./almanac
import ./audit
import ./calendar { Shift, Tick, arrival }
import ./colony
import ./ledger { Entry, Ledger, Trust }
import ./notebook { Note }
import ./porter
import ./post { Post, Reading }
import ./quirk { Quirk }
import ./river { Berth, berth_count }
import ./works { Works, first_dials }

pub type Order =
  | feed(Berth)
  | rest(Berth, Shift, is_resting: Bool)
  | set_dials(Quorum, Wait)
  | guess(Berth, Quirk?)
  | leave_to_porter(Berth, is_left: Bool)
  | all_hands
  | stand_down

pub data DatedOrder { at: Tick, order: Order }
pub data Diary { seed: Int, now: Tick = arrival, orders: List<DatedOrder> = [] }

pub Order is Json
pub DatedOrder is Json
pub Diary is Json

pub type Watch {
  pub readonly seed: Int,
  pub readonly works: Works,
  pub readonly ledger: Ledger = Ledger(),
  pub readonly notes: List<Note> = List.filled(berth_count, Note()),
  orders: List<DatedOrder> = [],
}
  // Only the keeper's orders set the dials and the rota, whatever else happens in a game.
  claim @works.dials == chosen_dials(@orders)
  claim every berth in 0..berth_count {
    every shift: Shift {
      @works.posts[berth].rests_in(shift) == chosen_rest(@orders, berth, shift)
    }
  }
  claim every berth in 0..berth_count {
    @works.posts[berth].is_left_to_porter == chosen_porter(@orders, berth)
  }
  claim @works.all_hands_until == all_hands_end(@orders)
  // A porter's meal never leaves a clam full on duty. If a clam is to be so, then the keeper gave
  // it its last meal, or has changed its rota since.
  claim every berth in 0..berth_count {
    post = @works.posts[berth]
    porter.digests_at_rest(post, @works.now) or is_keepers_doing(@orders, berth, post.meals)
  }
  // A full clam has had a meal. One that's dated now is the keeper's, as the clock hasn't moved.
  claim every berth in 0..berth_count {
    has_dated_meal(@works.posts[berth], @works.now, @orders, berth)
  }
  // The porter answers for each last meal that isn't the keeper's doing, and for no other.
  claim every berth in 0..berth_count {
    post = @works.posts[berth]
    post.is_porter_fed
      == not (post.meals.is_empty() or is_keepers_doing(@orders, berth, post.meals))
  }
  // No order is dated ahead, and a clam that the keeper has just fed has no room for more.
  claim every dated in @orders {
    dated.at <= @works.now
      and if dated.at == @works.now and dated.order is :feed(berth) {
        not @works.posts[berth].clam.has_appetite()
      }
  }
  // The notebook never confirms a wrong quirk, or rules out the right one.
  claim @notes.size == berth_count
  claim every berth, note in @notes { note.is_true_of(@works.posts[berth].clam.quirk) }
  // Nor does the logbook ever report what didn't happen, or blame a clam that was resting or open.
  claim audit.is_truthful(@ledger, @works)
  // A false alarm is charged exactly once, and the claim above puts that in the week that it
  // sounded.
  claim audit.charges_once(@ledger, @works)
  // The laboratory and the weekly report rely on this.
  claim almanac.is_orderly(@works.river.surges)

// The dials as the keeper last set them.
spec fn chosen_dials(orders: [DatedOrder]) -> Dials {
  latest = orders.last() else return first_dials
  if latest.order is :set_dials(quorum, wait) { return Dials { quorum, wait } }
  chosen_dials(orders[..orders.size - 1])
}

// Whether the keeper last chose to rest this clam in this shift, or else whether the old rota did.
spec fn chosen_rest(orders: [DatedOrder], berth: Berth, shift: Shift) -> Bool {
  latest = orders.last() else return Int(shift) == berth % 4
  if latest.order is :rest(whom, during, is_resting) and whom == berth and during == shift {
    return is_resting
  }

  chosen_rest(orders[..orders.size - 1], berth, shift)
}

// Whether the keeper last chose to leave this clam's meals to the porter. None is left at first.
spec fn chosen_porter(orders: [DatedOrder], berth: Berth) -> Bool {
  latest = orders.last() else return false
  if latest.order is :leave_to_porter(whom, is_left) and whom == berth { return is_left }
  chosen_porter(orders[..orders.size - 1], berth)
}

// All hands ends two hours after its latest press, or with the season, unless it's stood down.
spec fn all_hands_end(orders: [DatedOrder]) -> Int {
  claim result == 0 or any dated in orders {
    dated.order == :all_hands and result <= dated.at + 2 * calendar.hour
  }

  latest = orders.last() else return 0
  match latest.order {
    :all_hands => min(latest.at + 2 * calendar.hour, calendar.season)
    :stand_down => 0
    else => all_hands_end(orders[..orders.size - 1])
  }
}

// Who rests, in terms of the keeper's orders. All hands leaves a clam to its rota only while it's
// full from a meal that isn't the keeper's doing.
spec fn Watch.is_off_duty(self, berth: Berth) -> Bool {
  post = @works.posts[berth]
  is_excused = post.clam.full_for > 0 and not is_keepers_doing(@orders, berth, post.meals)
  chosen_rest(@orders, berth, calendar.shift_at(@works.now))
    and (@works.now >= all_hands_end(@orders) or is_excused)
}

// So the scene and the alarm follow All hands and Stand down at once, even while paused.
pub proof fn rests_as_ordered(watch: Watch, berth: Berth) {
  claim watch.works.is_resting(berth) == watch.is_off_duty(berth)
}

// No clam is kept from the rest that its rota gives it, unless All hands was pressed less than two
// hours ago. And All hands never takes a clam off duty.
pub proof fn no_press_outlasts_two_hours(watch: Watch, berth: Berth) {
  spec works = watch.works
  claim if works.is_resting(berth) != works.posts[berth].rests_in(works.shift()) {
    not works.is_resting(berth) and any dated in watch.orders {
      dated.order == :all_hands and 0 <= (works.now - dated.at) * calendar.tick_minutes < 120
    }
  }
}

// A tick's orders come before the porter's round, so one that's dated with a meal isn't after it.
spec fn is_keepers_doing(orders: [DatedOrder], berth: Berth, meals: [Tick]) -> Bool {
  last_meal = meals.last() else return false
  any dated in orders {
    match dated.order {
      :feed(whom) => whom == berth and dated.at == last_meal
      :rest(whom, _, _) => whom == berth and dated.at > last_meal
      else => false
    }
  }
}

spec fn has_dated_meal(post: Post, now: Tick, orders: [DatedOrder], berth: Berth) -> Bool {
  last_meal = post.meals.last() else return post.clam.full_for == 0
  last_meal < now or (last_meal == now and is_keepers_doing(orders, berth, post.meals))
}

pub fn Watch.new(seed: Int) -> Watch {
  claim never panics
  claim result.seed == seed and result.works.now == arrival
  claim result.works.river == almanac.plan(seed)
  claim result.orders.is_empty() and result.ledger.entries.is_empty()
  claim result.ledger.closure is none

  var works = Works(almanac.plan(seed), colony.deal(seed))
  while works.now < arrival { works.tick() }
  Watch { seed, works }
}

pub fn Watch.is_over(self) -> Bool { @works.now == calendar.season }

pub fn Watch.trust(self) -> Trust {
  claim result == ledger.trust_after(@ledger.entries, @works.now)

  @ledger.trust_at(@works.now)
}

pub fn Watch.tick(edit self) {
  claim never panics
  claim if old @works.now < calendar.season {
    @works.has_ticked(old @works)
  } else {
    identical(self, old self)
  }

  claim @seed == old @seed and @orders == old @orders

  // The town hears of the gate, the laboratory's findings and the marked guesses, and no more.
  claim if old @works.now < calendar.season {
    @ledger.closure == ledger.next_closure(old @ledger.closure, old @works)
      and @ledger.entries
        == old @ledger.entries
          + ledger.gate_reports(old @ledger.closure, old @works)
          + ledger.lab_reports(@works, @works.river.surges)
          + (if @works.now % calendar.day == 0 {
            marks(old @notes, @works, berth_count)
          } else {
            []
          })
  }

  // So a pen draws a clam full on duty only if that's the keeper's doing.
  claim every berth in 0..berth_count {
    post = @works.posts[berth]
    if old @works.now < calendar.season
        and post.trace[old @works.now] == Reading { shell: :shut(:full), is_resting: false } {
      is_keepers_doing(@orders, berth, post.meals)
    }
  }

  // Each pen draws its clam as resting or on duty, just as the orders have it.
  claim every berth in 0..berth_count {
    if old @works.now < calendar.season {
      @works.posts[berth].trace[old @works.now].is_resting == (old self).is_off_duty(berth)
    }
  }

  // Guesses are marked at midnight, and at no other time.
  claim if old @works.now < calendar.season and @works.now % calendar.day == 0 {
    every berth in 0..berth_count {
      @notes[berth].was_marked((old @notes)[berth], @works.posts[berth].clam.quirk)
    }
  } else {
    @notes == old @notes
  }

  if @is_over() { return }
  @ledger.watch_gate(@works)
  @works.tick()
  @ledger.test_water(@works)
  proof audit.survives_a_tick(old @ledger, @ledger, old @works, @works)
  if @works.now % calendar.day == 0 { @mark_guesses() }
}

// What the biologist says of the guesses for the first `count` berths.
spec fn marks(notes: [Note], works: Works, count: Int) -> [Entry] {
  if count <= 0 or count > min(notes.size, berth_count) { return [] }
  berth = count - 1
  earlier = marks(notes, works, berth)
  guess = notes[berth].guess else return earlier
  is_right = guess == works.posts[berth].clam.quirk
  earlier + [Entry { at: works.now, news: :guess_marked(berth, guess, is_right) }]
}

fn Watch.mark_guesses(edit self) {
  claim identical(self, Watch { ..old self, notes: @notes, ledger: @ledger })
  claim @ledger.closure == old @ledger.closure
  claim @ledger.entries == old @ledger.entries + marks(old @notes, @works, berth_count)
  claim every berth in 0..berth_count {
    @notes[berth].was_marked((old @notes)[berth], @works.posts[berth].clam.quirk)
  }

  for berth in 0..berth_count {
    invariant @ledger.entries == old @ledger.entries + marks(old @notes, @works, berth)

    guess = @notes[berth].guess else continue
    @notes[berth].mark(@works.posts[berth].clam.quirk)
    @ledger.add(@works.now, :guess_marked(berth, guess, @notes[berth].known == guess))
  }
}

pub fn Watch.run_until(edit self, tick: Tick) {
  claim @works.now == max(old @works.now, tick) and @seed == old @seed and @orders == old @orders

  while @works.now < tick { @tick() }
}

pub fn Watch.obey(edit self, order: Order) {
  claim never panics
  claim @seed == old @seed and @ledger == old @ledger

  // An order is carried out and written down, unless the season is over.
  claim if old @works.now == calendar.season {
    identical(self, old self)
  } else {
    @has_obeyed(old self, order) and @orders == old @orders + [DatedOrder { at: @works.now, order }]
  }

  if @is_over() { return }
  match order {
    :feed(berth) => @works.feed(berth)
    :rest(berth, shift, is_resting) => @works.set_rest(berth, shift, is_resting)
    :set_dials(quorum, wait) => @works.set_dials(Dials { quorum, wait })
    :guess(berth, guess) => @notes[berth].pencil_in(guess)
    :leave_to_porter(berth, is_left) => @works.leave_to_porter(berth, is_left)
    :all_hands => @works.call_all_hands()
    :stand_down => @works.stand_down()
  }

  @orders.push(DatedOrder { at: @works.now, order })
}

// Whether the works and the notebook differ from `before` by just what the order asked for.
pub spec fn Watch.has_obeyed(self, before: Watch, order: Order) -> Bool {
  match order {
    :feed(berth) => @works.differs_only_at(before.works, berth)
      and @works.posts[berth].was_fed(before.works.posts[berth], @works.now, false)
      and @notes == before.notes
    :rest(berth, shift, is_resting) => @works.differs_only_at(before.works, berth)
      and @works.posts[berth].was_rostered(before.works.posts[berth], shift, is_resting)
      and @notes == before.notes
    :set_dials(quorum, wait) =>
      @works.was_dialed(before.works, Dials { quorum, wait }) and @notes == before.notes
    :guess(berth, guess) => @works == before.works
      and @notes[berth].was_penciled(before.notes[berth], guess)
      and every other in 0..berth_count { other == berth or @notes[other] == before.notes[other] }
    :leave_to_porter(berth, is_left) => @works.differs_only_at(before.works, berth)
      and @works.posts[berth] == Post { ..before.works.posts[berth], is_left_to_porter: is_left }
      and @notes == before.notes
    :all_hands => @works.was_mustered(
      before.works,
      min(@works.now + 2 * calendar.hour, calendar.season),
    ) and @notes == before.notes
    :stand_down => @works.was_mustered(before.works, 0) and @notes == before.notes
  }
}

pub fn Watch.diary(self) -> Diary { Diary { seed: @seed, now: @works.now, orders: @orders } }

pub fn replay(diary: Diary) -> Watch {
  // Any diary that can be read brings back a game, even one that was edited by hand.
  claim never panics
  claim terminates
  claim result.seed == diary.seed and result.works.now >= diary.now

  var watch = Watch(diary.seed)
  for dated in diary.orders {
    watch.run_until(dated.at)
    watch.obey(dated.order)
  }

  watch.run_until(diary.now)
  watch
}
