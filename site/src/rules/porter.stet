// The porter's round, on which the clams that are left to the porter are fed.
import ./calendar { Shift, Tick, day, hour }
import ./clam { sated_level }
import ./post { Conditions, Muster, Post }

// The longest that a meal keeps any clam shut. It's the same for all, so it gives no quirk away.
const meal_time = 4 * hour

// Call this just before a tick, when the keeper can no longer change the rota for it.
pub fn serve(edit post: Post, now: Tick, muster: Muster) {
  // The meal is just like the keeper's, and a clam that isn't due one is left alone.
  claim if is_due(old post, now, muster) {
    post.was_fed(old post, now, :porter)
  } else {
    post == old post
  }

  // A meal never decides who rests, so the porter can't keep a clam from All hands.
  claim post.is_resting(muster) == (old post).is_resting(muster)

  // Whatever its quirk, a clam that the porter feeds has finished its meal before its next duty.
  claim if post != old post { digests_at_rest(post, now) }

  if post.is_left_to_porter and not muster.is_all_hands and has_time_to_eat(post, now) {
    post.feed(now, :porter)
  }
}

// The rota repeats daily, so it has an answer even for the hours after the season's end.
fn has_time_to_eat(post: Post, now: Tick) -> Bool {
  claim result == rests_for(post, now, 4 * hour)

  for tick in now..now + meal_time {
    if not post.rests_in(calendar.shift_at(tick % day)) { return false }
  }

  true
}

// Whether its rota has the clam resting for this many ticks, starting with `from`.
spec fn rests_for(post: Post, from: Tick, length: Int) -> Bool {
  every tick in from..from + length { post.rests_in(calendar.shift_at(tick % day)) }
}

// It's left to the porter, would accept Feed, and rests for all of the next four hours. During All
// hands, only a clam that's still full rests at all.
pub spec fn is_due(post: Post, now: Tick, muster: Muster) -> Bool {
  post.is_left_to_porter
    and post.clam.food < sated_level
    and not muster.is_all_hands
    and rests_for(post, now, 4 * hour)
}

// Whether its rota has the clam resting for as long as it will be full.
pub spec fn digests_at_rest(post: Post, now: Tick) -> Bool {
  rests_for(post, now, post.clam.full_for)
}

// Whether `post` is what `before` becomes when it has any meal that it's due, and then lives a
// tick.
pub spec fn has_dined_and_lived(post: Post, before: Post, conditions: Conditions) -> Bool {
  dines = is_due(before, conditions.tick, conditions.muster)
  clam = if dines { before.clam.fed() } else { before.clam }
  dined = Post {
    ..before,
    clam,
    porter_answers_for_meal: dines or before.porter_answers_for_meal,
    meals: post.meals,
  }

  post.meals == (if dines { before.meals + [conditions.tick] } else { before.meals })
    and post.has_lived(dined, conditions)
}

// Whether the clam is left to the porter, who will never find it resting.
pub fn is_left_with_no_rest(post: Post) -> Bool {
  claim result == (post.is_left_to_porter and every shift: Shift { not post.rests_in(shift) })
  claim if result {
    every now: Tick {
      every muster: Muster { not is_due(post, now, muster) }
    }
  }

  post.is_left_to_porter and not post.rota.has(true)
}
