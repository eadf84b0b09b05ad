import ./clam { Clam }
import ./post { Post }
import ./quirk { Quirk }
import ./river { River, Surge, Water }
import ./works { Works }

// Eight well fed clams of one kind, all on duty, which don't nap before 20:00.
pub fn works_of(quirk: Quirk, take river: River) -> Works {
  Works(river, List.filled(8, Post { clam: Clam(quirk, 122, 690) }))
}

pub fn surge_of(water: Water, from: Int, to: Int) -> River {
  River { surges: [Surge { water, from, to }] }
}
