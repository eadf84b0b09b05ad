import random
import ./calendar { arrival, hour, week }
import ./diaries { all_left_to_porter, basil, cosmo, gus, ida, nell, otto, played }
import ./helpers { Habits, just_alarms, just_trouble, whim }
import ./moments { dated }
import ./watch { Order, replay }

// Plays until the porter calls, or the week ends.
fn next_stop(edit watch: Watch, wanted: Wanted) -> (Text, List<CallReason>) {
  loop {
    reasons = tick(edit watch, wanted)
    if not reasons.is_empty() or watch.works.now % week == 0 {
      return (dated(watch.works.now), reasons)
    }
  }
}

fn alarms_logged(watch: Watch) -> List<Text> {
  watch.ledger.entries.filter(entry => entry.news is :alarm(_)).map(entry => dated(entry.at))
}

fn feed_all(edit watch: Watch) {
  for berth in 0..8 { watch.obey(:feed(berth)) }
}

test "the first calls are for Nell, the flood, Nell again and two hungry clams" {
  var watch = Watch(1)
  expect watch.works.posts[otto].clam.is_hungry()
  expect next_stop(edit watch, Wanted {}) == ("Tue 09:40", [:tired(nell)])
  expect next_stop(edit watch, Wanted {}) == ("Tue 16:50", [:alarm])
  expect alarms_logged(watch).is_empty()
  expect next_stop(edit watch, Wanted {}) == ("Wed 00:20", [:tired(nell)])
  expect alarms_logged(watch) == ["Tue 16:50"]
  expect next_stop(edit watch, Wanted {}) == ("Wed 01:00", [:hungry(nell), :hungry(cosmo)])
  watch.obey(:feed(nell))
  expect still_true([:hungry(nell), :hungry(cosmo)], watch.works) == [:hungry(cosmo)]
}

// With all eight left to the porter, the week's last alarm is a false one.
fn at_sundays_alarm() -> Watch {
  var watch = played(arrival, all_left_to_porter())
  for expected in ["Tue 16:20", "Thu 05:10", "Sat 17:20", "Sun 14:20"] {
    expect next_stop(edit watch, just_alarms) == (expected, [:alarm])
  }

  expect ledger.counting(watch.works) == [gus, ida, basil, cosmo]
  watch
}

test "an alarm that's quieted by the dials or the rota before Play is never logged" {
  var watch = at_sundays_alarm()
  watch.obey(each(Order.set_dials(5, 4), Order.rest(ida, :afternoon, true)))
  expect still_true([:alarm], watch.works).is_empty()
  expect next_stop(edit watch, just_alarms) == ("Mon 00:00", [])
  expect alarms_logged(watch) == ["Tue 16:20", "Thu 05:10", "Sat 17:20"] and watch.trust() == 52
}

test "an alarm that's only put off calls again" {
  var watch = at_sundays_alarm()
  watch.obey(:set_dials(4, 5))
  expect next_stop(edit watch, just_alarms) == ("Sun 14:30", [:alarm])
  expect next_stop(edit watch, just_alarms) == ("Mon 00:00", [])
  [.., sounded, judged] = watch.ledger.entries else panic("the log is too short")
  expect sounded.news is :alarm(_) and dated(sounded.at) == "Sun 14:30"
  expect judged.news is :false_alarm(_) and dated(judged.at) == "Sun 17:40"
  expect watch.trust() == 48
}

test "trouble in town calls as it's logged, and an alarm that an order sounded doesn't" {
  var watch = Watch(1)
  expect next_stop(edit watch, just_trouble) == ("Thu 07:30", [:bad_taps(:tainted)])
  expect next_stop(edit watch, just_trouble) == ("Sat 21:50", [:bad_taps(:muddy)])
  while watch.works.now < week - hour { expect tick(edit watch, just_trouble).is_empty() }

  both = Wanted { ..just_trouble, alarm: true }
  watch.obey(:set_dials(1, 1))
  feed_all(edit watch)
  expect next_stop(edit watch, both) == ("Mon 00:00", [])
  expect next_stop(edit watch, both) == ("Mon 11:10", [:dry_taps])
  expect watch.ledger.entries.last().map(entry => dated(entry.at)) == "Mon 11:00"
}

test "a week's last tick can bring a call, but the season's can't" {
  weeks = each(1, 4)
  var watch = played(weeks * week - 2)
  watch.obey(:set_dials(3, 2))
  feed_all(edit watch)
  expect next_stop(edit watch, just_alarms) == ("Mon 00:00", if weeks == 1 { [:alarm] } else { [] })
  expect watch.works.is_sounding() and not watch.works.was_gate_shut(weeks * week - 1)
}

// A plain account of the three calls, with its own figures, from the game before and after a tick.
fn plain_reasons(before: Watch, after: Watch, wanted: Wanted) -> List<CallReason> {
  var reasons = List<CallReason>()
  now = after.works.now
  if now == 4032 { return reasons }
  if wanted.alarm and after.works.delivered(now - 1) is not none and after.works.is_sounding() {
    reasons.push(:alarm)
  }

  for entry in after.ledger.entries {
    if not wanted.trouble { continue }
    if entry.news == :dry_taps and entry.at == now - 1 { reasons.push(:dry_taps) }
    if entry.news is :let_through(surge, _) and entry.at == now {
      reasons.push(:bad_taps(surge.water))
    }
  }

  for berth in 0..8 {
    if not wanted.need { continue }
    (was, clam) = (before.works.posts[berth].clam, after.works.posts[berth].clam)
    if clam.food < 200 <= was.food { reasons.push(:hungry(berth)) }
    if clam.energy < 200 <= was.energy { reasons.push(:tired(berth)) }
  }

  reasons
}

// This keeper feeds so seldom that the clams often turn hungry.
const forgetful = Habits { ticks: 80, meals: 1, rota_edits: 1 }

test "a season has the calls that it should, and is the same without them" (
  seed: u32,
  wanted: Wanted,
) {
  set_time_limit(120s)
  var called = Watch(seed), uncalled = Watch(seed), rng = random.new(seed)
  while not called.is_over() {
    if whim(edit rng, forgetful) is some(given) {
      called.obey(given)
      uncalled.obey(given)
    }

    reasons = tick(edit called, wanted)
    expect reasons == plain_reasons(uncalled, called, wanted)
    expect still_true(reasons, called.works) == reasons
    uncalled.tick()
  }

  expect called == uncalled and replay(called.diary()) == called
}
