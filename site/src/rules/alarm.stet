// The alarm. It has no state of its own, so it can't disagree with the pens or the rota.
import ./post { Muster, Post }
import ./river { berth_count }

pub const longest_wait = 9

// How many clams have to agree.
pub type Quorum = Int where 1 <= it <= berth_count

// For how many ticks each of them has to stay shut.
pub type Wait = Int where 1 <= it <= longest_wait

pub data Dials { quorum: Quorum, wait: Wait }

// The rule in the words of the pen: each of its last `wait` readings shows a shut shell, and was
// taken on duty.
pub spec fn has_stayed_shut(post: Post, wait: Wait) -> Bool {
  size = post.trace.size
  size >= wait and every i in size - wait..size {
    post.trace[i].shell is :shut(_) and not post.trace[i].is_resting
  }
}

// Whether this clam is one of those that the alarm is counting now.
pub fn counts(post: Post, wait: Wait, muster: Muster) -> Bool {
  claim result == (not post.is_resting(muster) and has_stayed_shut(post, wait))

  not post.is_resting(muster) and post.shut_on_duty_for() >= wait
}

pub fn is_sounding(posts: [Post], dials: Dials, muster: Muster) -> Bool {
  claim result
    == (posts.count(post => not post.is_resting(muster) and has_stayed_shut(post, dials.wait))
      >= dials.quorum)

  // However long the resting clams stay shut, they can't make up the numbers.
  claim if result { on_duty(posts, muster) >= dials.quorum }

  posts.count(post => counts(post, dials.wait, muster)) >= dials.quorum
}

pub fn on_duty(posts: [Post], muster: Muster) -> Size {
  claim result + posts.count(post => post.is_resting(muster)) == posts.size

  posts.count(post => not post.is_resting(muster))
}

// Put any other resting clams in the places of those that rest, and the alarm doesn't notice.
pub proof fn ignores_resting_clams(posts: [Post], others: [Post], dials: Dials, muster: Muster) {
  require posts.size == others.size
  require every i, post in posts {
    post == others[i] or (post.is_resting(muster) and others[i].is_resting(muster))
  }

  claim is_sounding(posts, dials, muster) == is_sounding(others, dials, muster)
}

// Nothing that a pen drew at rest ever helps to sound the alarm. Redraw any of those readings, as
// open or as shut, and the alarm does the same.
pub proof fn ignores_readings_at_rest(
  posts: [Post],
  redrawn: [Post],
  dials: Dials,
  muster: Muster,
) {
  require posts.size == redrawn.size
  require every i, post in posts { differ_only_at_rest(post, redrawn[i]) }

  claim is_sounding(posts, dials, muster) == is_sounding(redrawn, dials, muster)
  claim every i, post in posts {
    counts(post, dials.wait, muster) == counts(redrawn[i], dials.wait, muster)
  }
}

spec fn differ_only_at_rest(post: Post, other: Post) -> Bool {
  post.rota == other.rota
    and post.is_excused() == other.is_excused()
    and post.trace.size == other.trace.size
    and every i, reading in post.trace {
      reading == other.trace[i] or (reading.is_resting and other.trace[i].is_resting)
    }
}
