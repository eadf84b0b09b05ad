// What the porter calls the keeper for. Calls are no part of a game, and aren't saved with it.
import json { Json }
import ./ledger { News }
import ./river { Berth, Water, berth_count }
import ./watch { Watch }
import ./works { Works }

// The keeper's three switches.
pub data Wanted { alarm: Bool = true, trouble: Bool = true, need: Bool = true }

pub Wanted is Json

pub type Reason = alarm | bad_taps(Water) | dry_taps | hungry(Berth) | tired(Berth)

fn Wanted.covers(self, reason: Reason) -> Bool {
  match reason {
    :alarm => @alarm
    :bad_taps(_) | :dry_taps => @trouble
    :hungry(_) | :tired(_) => @need
  }
}

// Moves the game on by one tick, and returns the reasons to call the keeper that it brought.
pub fn tick(edit watch: Watch, wanted: Wanted) -> List<Reason> {
  was_gate_open = not watch.works.is_gate_shut()
  old_needs = needs(watch.works)
  old_entry_count = watch.ledger.entries.size
  watch.tick()
  if watch.is_over() { return [] }

  var reasons = List<Reason>()
  if was_gate_open and watch.works.is_sounding() { reasons.push(:alarm) }
  reasons.append(
    watch.ledger.entries[old_entry_count..].filter_map(entry => trouble_in(entry.news))
  )
  reasons.append(needs(watch.works).filter(need => not old_needs.has(need)))
  reasons.filter(reason => wanted.covers(reason))
}

fn trouble_in(news: News) -> Reason? {
  match news {
    :let_through(surge, _) => :bad_taps(surge.water)
    :dry_taps => :dry_taps
    :alarm(_) | :false_alarm(_) | :kept_out(_) | :guess_marked(_, _, _) => none
  }
}

fn needs(works: Works) -> List<Reason> {
  var found = List<Reason>()
  for berth in 0..berth_count {
    if works.posts[berth].clam.is_hungry() { found.push(:hungry(berth)) }
    if works.posts[berth].clam.is_tired() { found.push(:tired(berth)) }
  }

  found
}

// The reasons that are left after an order. Trouble in town has happened, so no order undoes it.
pub fn still_true(reasons: [Reason], works: Works) -> List<Reason> {
  reasons.filter(reason => match reason {
    :alarm => works.is_sounding()
    :bad_taps(_) | :dry_taps => true
    :hungry(berth) => works.posts[berth].clam.is_hungry()
    :tired(berth) => works.posts[berth].clam.is_tired()
  })
}
