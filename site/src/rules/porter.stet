// The porter's round, on which the clams that are left to the porter are fed.
import ./calendar { Tick, day, hour }
import ./post { Post }

// The longest that a meal keeps any clam shut. It's the same for all, so it gives no quirk away.
const meal_time = 4 * hour

// Call this just before a tick, when the keeper can no longer change the rota for it.
pub fn serve(edit post: Post, now: Tick) {
  if post.is_left_to_porter and has_time_to_eat(post, now) { post.feed(now) }
}

// The rota repeats daily, so it has an answer even for the hours after the season's end.
fn has_time_to_eat(post: Post, now: Tick) -> Bool {
  for tick in now..now + meal_time {
    if not post.rests_in(calendar.shift_at(tick % day)) { return false }
  }

  true
}

// Whether the clam is left to the porter, who will never find it resting.
pub fn is_passed_over(post: Post) -> Bool { post.is_left_to_porter and not post.rota.has(true) }
