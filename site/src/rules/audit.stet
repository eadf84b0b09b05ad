// What has to have happened for the logbook to say what it does. Nothing here runs. It's worded
// from the pens, the river and the alarm's history, and knows nothing of how the ledger is kept.
import ./almanac
import ./calendar { Tick, hour, week }
import ./ledger { Closure, Entry, Ledger }
import ./river { Berth, Place, Surge, berth_count, gate_place }
import ./works { Works, is_flushing }

pub spec fn is_truthful(ledger: Ledger, works: Works) -> Bool {
  (every entry in ledger.entries { is_true(entry, works) })
    and (if ledger.closure is some(closure) { has_lasted(closure, works, works.now) } else { true })
}

pub spec fn is_true(entry: Entry, works: Works) -> Bool {
  at = entry.at
  match entry.news {
    :alarm(raised_by) =>
      at < works.now and is_flushing(works.alarms, at) and were_shut_on_duty(raised_by, works, at)
    :false_alarm(closure) => at < works.now
      and at / week == closure.from / week
      and not closure.is_justified
      and if is_flushing(works.alarms, at) {
        (at + 1) % week == 0 and has_lasted(closure, works, at + 1)
      } else {
        has_lasted(closure, works, at)
      }
    :dry_taps => 12 * hour <= at < works.now and was_shut_throughout(works, at - 12 * hour, at + 1)
    :kept_out(surge) => is_reported(surge, works, at) and not got_in(surge, works)
    :let_through(surge, _) => is_reported(surge, works, at) and got_in(surge, works)
    :guess_marked(berth, guess, is_right) => is_right == (guess == works.posts[berth].clam.quirk)
  }
}

// The gate was shut from the closure's start until just before this tick, and the closure is
// justified just if bad water came to the gate in that time.
spec fn has_lasted(closure: Closure, works: Works, until: Tick) -> Bool {
  closure.from < until <= works.now
    and was_shut_throughout(works, closure.from, until)
    and were_shut_on_duty(closure.raised_by, works, closure.from)
    and closure.is_justified
      == any tick in closure.from..until { works.river.water_at(gate_place, tick).is_bad }
}

spec fn was_shut_throughout(works: Works, from: Int, until: Int) -> Bool {
  every tick in from..until { is_flushing(works.alarms, tick) }
}

// The pens show that each of these clams was shut on duty as this tick began, and on duty during
// it.
spec fn were_shut_on_duty(berths: [Berth], works: Works, tick: Tick) -> Bool {
  every berth in berths {
    0 < tick < works.now
      and works.posts[berth].trace[tick - 1].shell is :shut(_)
      and not works.posts[berth].trace[tick - 1].is_resting
      and not works.posts[berth].trace[tick].is_resting
  }
}

spec fn is_reported(surge: Surge, works: Works, at: Tick) -> Bool {
  works.river.surges.has(surge) and surge.water.is_bad and surge.to + gate_place == at <= works.now
}

// Whether the gate was open at any time when this surge's water was there.
spec fn got_in(surge: Surge, works: Works) -> Bool {
  any tick in surge.from + gate_place..min(surge.to + gate_place, works.now) {
    not is_flushing(works.alarms, tick) and works.river.water_at(gate_place, tick) == surge.water
  }
}

// A false alarm is charged exactly once. No alarm is charged twice, and one goes free only if it
// turned away bad water in the week that it sounded, or still can.
pub spec fn charges_once(ledger: Ledger, works: Works) -> Bool {
  (every from: Tick { charges(ledger.entries, from) <= 1 }) and every entry in ledger.entries {
    if entry.news is :alarm(_) { is_accounted_for(entry.at, ledger, works) }
  }
}

spec fn is_accounted_for(from: Tick, ledger: Ledger, works: Works) -> Bool {
  charges(ledger.entries, from) > 0 or did_good(from, works) or awaits(from, ledger.closure, works)
}

// The gate is still shut for the alarm that sounded at this tick, and its week isn't over.
spec fn awaits(from: Tick, closure: Closure?, works: Works) -> Bool {
  closure is some(spell) and spell.from == from and from / week == works.now / week
}

// How many times the alarm that sounded at this tick has been called false.
spec fn charges(entries: [Entry], from: Tick) -> Int {
  entries.count(entry => entry.news is :false_alarm(closure) and closure.from == from)
}

spec fn did_good(from: Tick, works: Works) -> Bool {
  any tick in from..works.now {
    tick / week == from / week
      and was_shut_throughout(works, from, tick + 1)
      and works.river.water_at(gate_place, tick).is_bad
  }
}

// The clams are never blamed for a true warning. If there was bad water anywhere from the first
// clam to the gate in the tick before the alarm sounded, that alarm isn't called false.
pub proof fn a_true_warning_is_never_false(
  entry: Entry,
  closure: Closure,
  works: Works,
  place: Place,
) {
  require is_true(entry, works) and entry.news == :false_alarm(closure)
  require 0 < closure.from < works.now and works.alarms[closure.from] and place < gate_place
  require almanac.is_orderly(works.river.surges)

  claim not works.river.water_at(place, closure.from - 1).is_bad

  spec at_gate = closure.from - 1 + gate_place - place

  // That water gets to the gate before the gate can open again, and before its week ends.
  if works.river.water_at(place, closure.from - 1).is_bad {
    prove closure.from <= at_gate < entry.at
    prove works.river.water_at(gate_place, at_gate) == works.river.water_at(place, closure.from - 1)
  }
}

// A tick leaves the old news true, and the news that it brings is true too.
pub proof fn survives_a_tick(before: Ledger, after: Ledger, was: Works, works: Works) {
  require is_truthful(before, was) and charges_once(before, was) and works.has_ticked(was)
  require after.closure == ledger.next_closure(before.closure, was)
  require after.entries
    == before.entries
      + ledger.gate_reports(before.closure, was)
      + ledger.lab_reports(works, works.river.surges)

  claim is_truthful(after, works) and charges_once(after, works)

  the_past_is_kept(was, works)
  prove every entry in before.entries { is_true(entry, works) }
  the_gate_is_reported_truly(before.closure, was, works)
  the_laboratory_reports_truly(works)
  prove every entry in after.entries {
    if entry.news is :alarm(_) { is_accounted_for(entry.at, after, works) }
  } by {
    if did_good(entry.at, was) { prove did_good(entry.at, works) }
    no_alarm_escapes(entry.at, before.closure, was, works)
  }
}

spec fn has_same_past(works: Works, was: Works) -> Bool {
  works.river == was.river
    and works.now >= was.now
    and (every tick in 0..was.now {
      is_flushing(works.alarms, tick) == is_flushing(was.alarms, tick)
    })
    and every berth in 0..berth_count {
      works.posts[berth].clam.quirk == was.posts[berth].clam.quirk and every tick in 0..was.now {
        works.posts[berth].trace[tick] == was.posts[berth].trace[tick]
      }
    }
}

proof fn the_past_is_kept(was: Works, works: Works) {
  require works.has_ticked(was)

  claim has_same_past(works, was)
  claim is_flushing(works.alarms, was.now) == was.is_gate_shut()
}

proof fn the_gate_is_reported_truly(closure: Closure?, was: Works, works: Works) {
  require works.has_ticked(was)
  require if closure is some(spell) { has_lasted(spell, was, was.now) }

  claim if ledger.next_closure(closure, was) is some(spell) { has_lasted(spell, works, works.now) }
  claim every entry in ledger.gate_reports(closure, was) { is_true(entry, works) }
}

// An alarm that's new or still to be judged is charged in this tick, does good or goes on waiting.
proof fn no_alarm_escapes(from: Tick, closure: Closure?, was: Works, works: Works) {
  require works.has_ticked(was)
  require if closure is some(spell) { has_lasted(spell, was, was.now) }

  spec is_new = closure is none and was.is_gate_shut() and from == was.now
  claim if is_new or awaits(from, closure, was) {
    charges(ledger.gate_reports(closure, was), from) > 0
      or did_good(from, works)
      or awaits(from, ledger.next_closure(closure, was), works)
  }

  the_past_is_kept(was, works)
}

proof fn the_laboratory_reports_truly(works: Works) {
  claim every entry in ledger.lab_reports(works, works.river.surges) { is_true(entry, works) }

  prove every surge in works.river.surges {
    if surge.to + gate_place == works.now {
      (ledger.ticks_delivered(works, surge, works.now) > 0) == got_in(surge, works)
    }
  } by {
    counts_what_got_in(surge, works, works.now)
  }
}

proof fn counts_what_got_in(surge: Surge, works: Works, until: Tick) {
  require until <= works.now

  claim (ledger.ticks_delivered(works, surge, until) > 0)
    == any tick in surge.from + gate_place..until { works.delivered(tick) == surge.water }

  if until > surge.from + gate_place { counts_what_got_in(surge, works, until - 1) }
}
