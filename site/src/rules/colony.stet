// Deals out a season's eight clams. Their names stay the same, but their habits depend on the seed.
import random { Rng }
import ./calendar { Shift, Tick, hour, shift_length }
import ./clam { Clam }
import ./post { Post }
import ./quirk { Quirk }
import ./river { berth_count }

// From upstream to downstream.
pub const names: List<Text> = ["Mabel", "Otto", "Pearl", "Gus", "Ida", "Basil", "Nell", "Cosmo"]

// Naps bunch up at night and after lunch, so that they can add up to a false alarm.
const nap_shifts: List<Shift> = [
  :night, :night, :night, :morning, :afternoon, :afternoon, :afternoon, :evening,
]

pub fn deal(seed: Int) -> List<Post> {
  claim result.size == berth_count and every post in result { post.trace.is_empty() }
  claim every post in result {
    not post.is_left_to_porter
      and not post.porter_answers_for_meal
      and post.meals.is_empty()
      and post.clam.full_for == 0
  }

  claim every berth, post in result {
    every shift: Shift { post.rests_in(shift) == (Int(shift) == berth % 4) }
  }

  var rng = random.stream(seed, 1)
  var quirks = List.filled_by(berth_count, i => Quirk.all[i]), naps = copy nap_shifts
  rng.shuffle(edit quirks)
  rng.shuffle(edit naps)

  var posts = List<Post>()
  for berth in 0..berth_count {
    bedtime = pick_bedtime(edit rng, quirks[berth], naps[berth])
    clam = Clam(quirks[berth], bedtime, rng.between(750, 1000))

    // The last keeper rested them in turn, with no thought for their habits.
    var rota = [false; 4]
    rota[berth % 4] = true
    posts.push(Post { clam, rota })
  }

  posts
}

// Every nap fits inside one shift, so a well chosen rest covers all of it.
fn pick_bedtime(edit rng: Rng, quirk: Quirk, shift: Shift) -> Tick {
  Int(shift) * shift_length + (if quirk == :sleepyhead { 3 } else { rng.between(8, 3 * hour) })
}
