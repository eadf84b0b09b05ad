// A whole game. It depends only on its seed and the keeper's orders, so those are all that's saved.
// The spec functions that its claims use are in watch_specs.stet.
import json { Json }
import ./alarm { Dials, Quorum, Wait }
import ./almanac
import ./audit
import ./calendar { Shift, Tick, arrival }
import ./colony
import ./ledger { Entry, Ledger, Trust }
import ./notebook { Note }
import ./porter
import ./post { Post, Reading }
import ./quirk { Quirk }
import ./river { Berth, berth_count }
import ./works { Works, first_dials }

part watch_specs

pub type Order =
  | feed(Berth)
  | rest(Berth, Shift, is_resting: Bool)
  | set_dials(Quorum, Wait)
  | guess(Berth, Quirk?)
  | leave_to_porter(Berth, is_left: Bool)
  | all_hands
  | stand_down

pub data DatedOrder { at: Tick, order: Order }
pub data Diary { seed: Int, now: Tick = arrival, orders: List<DatedOrder> = [] }

pub Order is Json
pub DatedOrder is Json
pub Diary is Json

pub type Watch {
  pub readonly seed: Int,
  pub readonly works: Works,
  pub readonly ledger: Ledger = Ledger(),
  pub readonly notes: List<Note> = List.filled(berth_count, Note()),
  orders: List<DatedOrder> = [],
}
  // Only the keeper's orders set the dials and the rota, whatever else happens in a game.
  claim @works.dials == chosen_dials(@orders)
  claim every berth in 0..berth_count {
    every shift: Shift {
      @works.posts[berth].rests_in(shift) == chosen_rest(@orders, berth, shift)
    }
  }
  claim every berth in 0..berth_count {
    @works.posts[berth].is_left_to_porter == chosen_porter(@orders, berth)
  }
  claim @works.all_hands_until == all_hands_end(@orders)
  // A porter's meal never leaves a clam full on duty. If a clam is to be so, then the keeper gave
  // it its last meal, or has changed its rota since.
  claim every berth in 0..berth_count {
    post = @works.posts[berth]
    porter.digests_at_rest(post, @works.now) or is_keepers_doing(@orders, berth, post.meals)
  }
  // The notebook never confirms a wrong quirk, or rules out the right one.
  claim @notes.size == berth_count
  claim every berth, note in @notes { note.is_true_of(@works.posts[berth].clam.quirk) }
  // Nor does the logbook ever report what didn't happen, or blame a clam that was resting or open.
  claim audit.is_truthful(@ledger, @works)
  // A false alarm is charged exactly once, and the claim above puts that in the week that it
  // sounded.
  claim audit.charges_once(@ledger, @works)
  // The last two only carry other proofs: of the meals above, and of the laboratory and the report.
  claim meals_match_orders(@works, @orders)
  claim almanac.is_orderly(@works.river.surges)

pub fn Watch.new(seed: Int) -> Watch {
  claim never panics
  claim result.seed == seed and result.works.now == arrival
  claim result.works.river == almanac.plan(seed)
  claim result.orders.is_empty() and result.ledger.entries.is_empty()
  claim result.ledger.closure is none

  var works = Works(almanac.plan(seed), colony.deal(seed))
  while works.now < arrival { works.tick() }
  Watch { seed, works }
}

pub fn Watch.is_over(self) -> Bool { @works.now == calendar.season }

pub fn Watch.trust(self) -> Trust {
  claim result == ledger.trust_after(@ledger.entries, @works.now)

  @ledger.trust_at(@works.now)
}

pub fn Watch.tick(edit self) {
  claim never panics
  claim if old @works.now < calendar.season {
    @works.has_ticked(old @works)
  } else {
    identical(self, old self)
  }

  claim @seed == old @seed and @orders == old @orders

  // The town hears of the gate, the laboratory's findings and the marked guesses, and no more.
  claim if old @works.now < calendar.season { @has_logged_tick(old self) }

  // A pen draws a clam full on duty only if that's the keeper's doing.
  claim every berth in 0..berth_count {
    post = @works.posts[berth]
    if old @works.now < calendar.season
        and post.trace[old @works.now] == Reading { shell: :shut(:full), is_resting: false } {
      is_keepers_doing(@orders, berth, post.meals)
    }
  }

  // Each pen draws its clam as resting or on duty, just as the orders have it.
  claim every berth in 0..berth_count {
    if old @works.now < calendar.season {
      @works.posts[berth].trace[old @works.now].is_resting == (old self).is_off_duty(berth)
    }
  }

  // Guesses are marked at midnight, and at no other time.
  claim if old @works.now < calendar.season and @works.now % calendar.day == 0 {
    every berth in 0..berth_count {
      @notes[berth].was_marked((old @notes)[berth], @works.posts[berth].clam.quirk)
    }
  } else {
    @notes == old @notes
  }

  if @is_over() { return }
  @ledger.watch_gate(@works)
  @works.tick()
  @ledger.test_water(@works)
  proof audit.survives_a_tick(old @ledger, @ledger, old @works, @works)
  if @works.now % calendar.day == 0 { @mark_guesses() }
}

fn Watch.mark_guesses(edit self) {
  claim identical(self, Watch { ..old self, notes: @notes, ledger: @ledger })
  claim @ledger.closure == old @ledger.closure
  claim @ledger.entries == old @ledger.entries + marks(old @notes, @works, berth_count)
  claim every berth in 0..berth_count {
    @notes[berth].was_marked((old @notes)[berth], @works.posts[berth].clam.quirk)
  }

  for berth in 0..berth_count {
    invariant @ledger.entries == old @ledger.entries + marks(old @notes, @works, berth)

    guess = @notes[berth].guess else continue
    @notes[berth].mark(@works.posts[berth].clam.quirk)
    @ledger.add(@works.now, :guess_marked(berth, guess, @notes[berth].known == guess))
  }
}

pub fn Watch.run_until(edit self, tick: Tick) {
  claim @works.now == max(old @works.now, tick) and @seed == old @seed and @orders == old @orders

  while @works.now < tick { @tick() }
}

pub fn Watch.obey(edit self, order: Order) {
  claim never panics
  claim @seed == old @seed and @ledger == old @ledger

  // An order is carried out and written down, unless the season is over.
  claim if old @works.now == calendar.season {
    identical(self, old self)
  } else {
    @has_obeyed(old self, order) and @orders == old @orders + [DatedOrder { at: @works.now, order }]
  }

  if @is_over() { return }
  match order {
    :feed(berth) => @works.feed(berth)
    :rest(berth, shift, is_resting) => @works.set_rest(berth, shift, is_resting)
    :set_dials(quorum, wait) => @works.set_dials(Dials { quorum, wait })
    :guess(berth, guess) => @notes[berth].pencil_in(guess)
    :leave_to_porter(berth, is_left) => @works.leave_to_porter(berth, is_left)
    :all_hands => @works.call_all_hands()
    :stand_down => @works.stand_down()
  }

  @orders.push(DatedOrder { at: @works.now, order })
}

pub fn Watch.diary(self) -> Diary { Diary { seed: @seed, now: @works.now, orders: @orders } }

pub fn replay(diary: Diary) -> Watch {
  // Any diary that can be read brings back a game, even one that was edited by hand.
  claim never panics
  claim terminates
  claim result.seed == diary.seed and result.works.now >= diary.now

  var watch = Watch(diary.seed)
  for dated in diary.orders {
    watch.run_until(dated.at)
    watch.obey(dated.order)
  }

  watch.run_until(diary.now)
  watch
}
