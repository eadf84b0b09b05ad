// What the porter calls the keeper for. Calls are no part of a game, and aren't saved with it.
import json { Json }
import ./calendar
import ./ledger { Entry, News }
import ./river { Berth, Water, berth_count }
import ./watch { Watch }
import ./works { Works }

// The keeper's three switches.
pub data Wanted { alarm: Bool = true, trouble: Bool = true, need: Bool = true }

pub Wanted is Json

pub type CallReason = alarm | bad_taps(Water) | dry_taps | hungry(Berth) | tired(Berth)

fn Wanted.covers(self, reason: CallReason) -> Bool {
  match reason {
    :alarm => @alarm
    :bad_taps(_) | :dry_taps => @trouble
    :hungry(_) | :tired(_) => @need
  }
}

// Moves the game on by one tick, and returns the reasons to call the keeper that it brought.
pub fn tick(edit watch: Watch, wanted: Wanted) -> List<CallReason> {
  claim never panics

  // Whichever calls are on, the game moves on just as it does without them.
  claim watch == ticked(old watch)

  // The porter calls for all that's wanted and has just come about, and for nothing else.
  claim every reason: CallReason {
    result.has(reason)
      == (watch.works.now < calendar.season and is_call(reason, wanted, old watch, watch))
  }

  // The town hasn't heard an alarm that's called, and the gate stays open if it's quieted.
  claim if result.has(:alarm) {
    watch.ledger.closure is none and not works.is_flushing(watch.works.alarms, watch.works.now)
  }

  // No call tells of bad water until the laboratory has tested it.
  claim every reason in result {
    if reason is :bad_taps(water) {
      any entry in watch.ledger.entries[(old watch).ledger.entries.size..] {
        entry.news is :let_through(surge, _)
          and surge.water == water
          and surge.gone_at() <= watch.works.now
      }
    }
  }

  was_gate_open = not watch.works.is_gate_shut()
  old_needs = needs(watch.works)
  old_entry_count = watch.ledger.entries.size
  watch.tick()
  if watch.is_over() { return [] }

  var reasons = List<CallReason>()
  if was_gate_open and watch.works.is_sounding() { reasons.push(:alarm) }
  reasons.append(troubles(watch.ledger.entries[old_entry_count..]))
  reasons.append(needs(watch.works).filter(need => not old_needs.has(need)))
  reasons.filter(reason => wanted.covers(reason))
}

spec fn ticked(watch: Watch) -> Watch {
  var next = watch
  next.tick()
  next
}

// The three calls, in terms of the game before and after a tick.
spec fn is_call(reason: CallReason, wanted: Wanted, before: Watch, after: Watch) -> Bool {
  news = after.ledger.entries[before.ledger.entries.size..]
  (was, posts) = (before.works.posts, after.works.posts)
  match reason {
    :alarm => wanted.alarm
      and not works.is_flushing(after.works.alarms, before.works.now)
      and after.works.is_sounding()
    :bad_taps(water) => wanted.trouble and any entry in news {
      entry.news is :let_through(surge, _) and surge.water == water
    }
    :dry_taps => wanted.trouble and any entry in news { entry.news == :dry_taps }
    :hungry(berth) =>
      wanted.need and posts[berth].clam.is_hungry() and not was[berth].clam.is_hungry()
    :tired(berth) => wanted.need and posts[berth].clam.is_tired() and not was[berth].clam.is_tired()
  }
}

fn troubles(entries: [Entry]) -> List<CallReason> {
  claim every reason: CallReason {
    result.has(reason) == any entry in entries { trouble_in(entry.news) == reason }
  }

  entries.filter_map(entry => trouble_in(entry.news))
}

fn trouble_in(news: News) -> CallReason? {
  match news {
    :let_through(surge, _) => :bad_taps(surge.water)
    :dry_taps => :dry_taps
    :alarm(_) | :false_alarm(_) | :kept_out(_) | :guess_marked(_, _, _) => none
  }
}

fn needs(works: Works) -> List<CallReason> {
  claim every reason: CallReason { result.has(reason) == is_need(reason, works) }

  var found = List<CallReason>()
  for berth in 0..berth_count {
    if works.posts[berth].clam.is_hungry() { found.push(:hungry(berth)) }
    if works.posts[berth].clam.is_tired() { found.push(:tired(berth)) }
  }

  found
}

// Whether this is a need that its clam has now.
spec fn is_need(reason: CallReason, works: Works) -> Bool {
  match reason {
    :hungry(berth) => works.posts[berth].clam.is_hungry()
    :tired(berth) => works.posts[berth].clam.is_tired()
    else => false
  }
}

// The reasons that are left after an order. Trouble in town has happened, so no order undoes it.
pub fn still_true(reasons: [CallReason], works: Works) -> List<CallReason> {
  // An order never brings a call, and takes away just the reasons that it has dealt with.
  claim every reason in result { reasons.has(reason) }
  claim result.has(:alarm) == (reasons.has(:alarm) and works.is_sounding())
  claim every reason in reasons {
    match reason {
      :hungry(berth) => result.has(reason) == works.posts[berth].clam.is_hungry()
      :tired(berth) => result.has(reason) == works.posts[berth].clam.is_tired()
      else => reason == :alarm or result.has(reason)
    }
  }

  reasons.filter(reason => match reason {
    :alarm => works.is_sounding()
    :bad_taps(_) | :dry_taps => true
    :hungry(berth) => works.posts[berth].clam.is_hungry()
    :tired(berth) => works.posts[berth].clam.is_tired()
  })
}
