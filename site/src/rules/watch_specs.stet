// The terms that watch.stet's claims are worded in, and two rules that follow from them. Nothing
// here runs. It restates the code on purpose, so keep it apart from the code that it checks.
part of watch

// The dials as the keeper last set them.
spec fn chosen_dials(orders: [DatedOrder]) -> Dials {
  latest = orders.last() else return first_dials
  if latest.order is :set_dials(quorum, wait) { return Dials { quorum, wait } }
  chosen_dials(orders[..orders.size - 1])
}

// Whether the keeper last chose to rest this clam in this shift, or else whether the old rota did.
spec fn chosen_rest(orders: [DatedOrder], berth: Berth, shift: Shift) -> Bool {
  latest = orders.last() else return Int(shift) == berth % 4
  if latest.order is :rest(whom, during, is_resting) and whom == berth and during == shift {
    return is_resting
  }

  chosen_rest(orders[..orders.size - 1], berth, shift)
}

// Whether the keeper last chose to leave this clam's meals to the porter. None is left at first.
spec fn chosen_porter(orders: [DatedOrder], berth: Berth) -> Bool {
  latest = orders.last() else return false
  if latest.order is :leave_to_porter(whom, is_left) and whom == berth { return is_left }
  chosen_porter(orders[..orders.size - 1], berth)
}

// All hands ends two hours after its latest press, or with the season, unless it's stood down.
spec fn all_hands_end(orders: [DatedOrder]) -> Int {
  claim result == 0 or any dated in orders {
    dated.order == :all_hands and result <= dated.at + 2 * calendar.hour
  }

  latest = orders.last() else return 0
  match latest.order {
    :all_hands => min(latest.at + 2 * calendar.hour, calendar.season)
    :stand_down => 0
    else => all_hands_end(orders[..orders.size - 1])
  }
}

// Who rests, in terms of the keeper's orders. All hands leaves a clam to its rota only while it's
// full from a meal that isn't the keeper's doing.
spec fn Watch.is_off_duty(self, berth: Berth) -> Bool {
  post = @works.posts[berth]
  is_excused = post.clam.full_for > 0 and not is_keepers_doing(@orders, berth, post.meals)
  chosen_rest(@orders, berth, calendar.shift_at(@works.now))
    and (@works.now >= all_hands_end(@orders) or is_excused)
}

// So the scene and the alarm follow All hands and Stand down at once, even while paused.
pub proof fn rests_as_ordered(watch: Watch, berth: Berth) {
  claim watch.works.is_resting(berth) == watch.is_off_duty(berth)
}

// No clam is kept from the rest that its rota gives it, unless All hands was pressed less than two
// hours ago. And All hands never takes a clam off duty.
pub proof fn no_press_outlasts_two_hours(watch: Watch, berth: Berth) {
  spec works = watch.works
  claim if works.is_resting(berth) != works.posts[berth].rests_in(works.shift()) {
    not works.is_resting(berth) and any dated in watch.orders {
      dated.order == :all_hands and 0 <= (works.now - dated.at) * calendar.tick_minutes < 120
    }
  }
}

// Whether the works and the notebook differ from `before` by just what the order asked for.
pub spec fn Watch.has_obeyed(self, before: Watch, order: Order) -> Bool {
  match order {
    :feed(berth) => @works.differs_only_at(before.works, berth)
      and @works.posts[berth].was_fed(before.works.posts[berth], @works.now, :keeper)
      and @notes == before.notes
    :rest(berth, shift, is_resting) => @works.differs_only_at(before.works, berth)
      and @works.posts[berth].was_rostered(before.works.posts[berth], shift, is_resting)
      and @notes == before.notes
    :set_dials(quorum, wait) =>
      @works.was_dialed(before.works, Dials { quorum, wait }) and @notes == before.notes
    :guess(berth, guess) => @works == before.works
      and @notes[berth].was_penciled(before.notes[berth], guess)
      and every other in 0..berth_count { other == berth or @notes[other] == before.notes[other] }
    :leave_to_porter(berth, is_left) => @works.differs_only_at(before.works, berth)
      and @works.posts[berth] == Post { ..before.works.posts[berth], is_left_to_porter: is_left }
      and @notes == before.notes
    :all_hands => @works.was_mustered(
      before.works,
      min(@works.now + 2 * calendar.hour, calendar.season),
    ) and @notes == before.notes
    :stand_down => @works.was_mustered(before.works, 0) and @notes == before.notes
  }
}

// Whether the town has heard of the gate, the laboratory's findings and the marked guesses in the
// tick since `before`, and of no more.
spec fn Watch.has_logged_tick(self, before: Watch) -> Bool {
  @ledger.closure == ledger.next_closure(before.ledger.closure, before.works)
    and @ledger.entries
      == before.ledger.entries
        + ledger.gate_reports(before.ledger.closure, before.works)
        + ledger.lab_reports(@works, @works.river.surges)
        + (if @works.now % calendar.day == 0 {
          marks(before.notes, @works, berth_count)
        } else {
          []
        })
}

// What the biologist says of the guesses for the first `count` berths.
spec fn marks(notes: [Note], works: Works, count: Int) -> [Entry] {
  if count <= 0 or count > min(notes.size, berth_count) { return [] }
  berth = count - 1
  earlier = marks(notes, works, berth)
  guess = notes[berth].guess else return earlier
  is_right = guess == works.posts[berth].clam.quirk
  earlier + [Entry { at: works.now, news: :guess_marked(berth, guess, is_right) }]
}

// Whether the keeper gave this clam its last meal, or has changed its rota since. A tick's orders
// come before the porter's round, so one that's dated with a meal isn't after it.
spec fn is_keepers_doing(orders: [DatedOrder], berth: Berth, meals: [Tick]) -> Bool {
  last_meal = meals.last() else return false
  any dated in orders {
    match dated.order {
      :feed(whom) => whom == berth and dated.at == last_meal
      :rest(whom, _, _) => whom == berth and dated.at > last_meal
      else => false
    }
  }
}

// These aren't rules of the game. They're what the prover has to know between one call and the
// next, to carry the rules about the porter's meals and All hands.
spec fn meals_match_orders(works: Works, orders: [DatedOrder]) -> Bool {
  (every berth in 0..berth_count { has_dated_meal(works.posts[berth], works.now, orders, berth) })
    and (every berth in 0..berth_count {
      is_answered_for_rightly(works.posts[berth], orders, berth)
    })
    and every dated in orders { has_taken_effect(dated, works) }
}

// A full clam has had a meal. One that's dated now is the keeper's, as the clock hasn't moved.
spec fn has_dated_meal(post: Post, now: Tick, orders: [DatedOrder], berth: Berth) -> Bool {
  last_meal = post.meals.last() else return post.clam.full_for == 0
  last_meal < now or (last_meal == now and is_keepers_doing(orders, berth, post.meals))
}

// The porter answers for each last meal that isn't the keeper's doing, and for no other.
spec fn is_answered_for_rightly(post: Post, orders: [DatedOrder], berth: Berth) -> Bool {
  post.porter_answers_for_meal
    == not (post.meals.is_empty() or is_keepers_doing(orders, berth, post.meals))
}

// No order is dated ahead, and a clam that the keeper has just fed has no room for more.
spec fn has_taken_effect(dated: DatedOrder, works: Works) -> Bool {
  dated.at <= works.now
    and if dated.at == works.now and dated.order is :feed(berth) {
      not works.posts[berth].clam.has_appetite()
    }
}
