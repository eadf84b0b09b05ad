// Helpers for the rules' tests.
import random { Rng }
import ./calendar { Shift, Tick }
import ./calls { Wanted }
import ./clam { Clam }
import ./post { Post }
import ./quirk { Quirk }
import ./river { River, Surge, Water }
import ./watch { Order }
import ./works { Works }

pub const no_calls = Wanted { alarm: false, trouble: false, need: false }
pub const just_alarms = Wanted { ..no_calls, alarm: true }
pub const just_trouble = Wanted { ..no_calls, trouble: true }

// Eight well fed clams of one kind, all on duty, which don't nap before 20:00.
pub fn works_of(quirk: Quirk, take river: River) -> Works {
  Works(river, List.filled(8, Post { clam: Clam(quirk, 122, 690) }))
}

pub fn surge_of(water: Water, from: Int, to: Int) -> River {
  River { surges: [Surge { water, from, to }] }
}

pub fn run_to(edit works: Works, tick: Tick) {
  while works.now < tick { works.tick() }
}

// How often a keeper acts at random. In this many ticks it gives about so many meals and so many
// edits of the rota, and one of each other kind of order but a guess.
pub data Habits { ticks: Int, meals: Int, rota_edits: Int }

// The order, if any, that such a keeper gives in one tick.
pub fn whim(edit rng: Rng, habits: Habits) -> Order? {
  roll = rng.below(habits.ticks)
  if roll < habits.meals { return :feed(rng.below(8)) }
  if roll < habits.meals + habits.rota_edits {
    return :rest(rng.below(8), Shift.all[rng.below(4)], rng.below(3) == 0)
  }

  match roll - habits.meals - habits.rota_edits {
    0 => :set_dials(rng.between(1, 6), rng.between(1, 9))
    1 => :leave_to_porter(rng.below(8), rng.below(2) == 0)
    2 => if rng.below(4) == 0 { Order.stand_down } else { :all_hands }
    else => none
  }
}
