// The weekly report, which says which clams earned their keep.
import fields
import ./calendar { Tick, Week, hour }
import ./ledger { Entry, Trust }
import ./post { Conditions, Muster, Post }
import ./quirk
import ./river { Berth, Surge, Water, berth_count }
import ./watch { Watch }

// A warning is only of use if it comes this soon after the water.
const prompt = hour

pub table Verdict | label: Str {
  earned          | "Earned its keep"
  cried_wolf      | "Cried wolf"
  let_it_pass     | "Let it pass"
  untested        | "Not put to the test"
}

pub Verdict is fields.Fields

pub data Record { berth: Berth, duty_ticks: Size, warnings: Size, misses: Size, false_alarms: Size }

pub fn Record.verdict(self) -> Verdict {
  claim (result == :earned) == (@warnings > @misses + @false_alarms)

  // No clam is accused of what it didn't do.
  claim if result == :cried_wolf { @false_alarms > 0 }
  claim if result == :let_it_pass { @misses > 0 }

  // One that falls short is told its commoner fault, and only one with a blank record is untested.
  claim if result != :earned { (result == :cried_wolf) == (@false_alarms > @misses) }
  claim (result == :untested) == (@warnings + @misses + @false_alarms == 0)

  if @warnings > @misses + @false_alarms { return :earned }
  if @false_alarms > @misses { return :cried_wolf }
  if @misses > 0 { :let_it_pass } else { :untested }
}

pub data Report {
  entries: List<Entry>,
  records: List<Record>,
  trust_before: Trust,
  trust_after: Trust,
}

pub fn weeks_done(watch: Watch) -> Int { watch.works.now / calendar.week }

pub fn of_week(watch: Watch, week: Week) -> Report {
  require week < weeks_done(watch)
  claim never panics

  // Each clam has a record, of its own doings in that week.
  claim result.records.size == berth_count
  claim every berth, record in result.records { is_record_of(record, watch, week, berth) }

  // The news is that week's, and the trust is as it stood before and after that news.
  claim result.entries == watch.ledger.entries.filter(entry => entry.at / calendar.week == week)
  claim result.trust_before
    == ledger.trust_after(watch.ledger.entries, max(week * calendar.week - 1, 0))
  claim result.trust_after
    == ledger.trust_after(watch.ledger.entries, (week + 1) * calendar.week - 1)

  (from, to) = (week * calendar.week, (week + 1) * calendar.week)
  entries = watch.ledger.entries.filter(entry => from <= entry.at < to)
  surges = watch.works.river.surges.filter(surge => surge.water.is_bad and from <= surge.from < to)
  prove surges == watch.works.river.surges.filter(
    surge => surge.water.is_bad and surge.from / calendar.week == week
  )

  var records = List<Record>()
  for berth in 0..berth_count {
    invariant records.size == berth
    invariant every done, record in records { is_record_of(record, watch, week, done) }

    post = watch.works.posts[berth]
    responses = surges.map(surge => response(post, surge.from + berth))
    prove every i, surge in surges { (responses[i] == :warned) == warns(post, surge.from + berth) }
    prove every i, surge in surges {
      (responses[i] == :missed) == misses(post, surge.from + berth)
    }

    prove responses.count(it => it == :warned)
      == surges.count(surge => warns(post, surge.from + berth))
    prove responses.count(it => it == :missed)
      == surges.count(surge => misses(post, surge.from + berth))
    records.push(Record {
      berth,
      duty_ticks: post.trace[from..to].count(reading => not reading.is_resting),
      warnings: responses.count(it => it == :warned),
      misses: responses.count(it => it == :missed),
      false_alarms: entries.count(entry => is_blamed(berth, entry)),
    })

    prove is_record_of(records[berth], watch, week, berth)
  }

  Report {
    entries,
    records,
    trust_before: watch.ledger.trust_at(max(from - 1, 0)),
    trust_after: watch.ledger.trust_at(to - 1),
  }
}

pub spec fn is_record_of(record: Record, watch: Watch, week: Week, berth: Berth) -> Bool {
  post = watch.works.posts[berth]
  threats = watch.works.river.surges.filter(
    surge => surge.water.is_bad and surge.from / calendar.week == week
  )
  record.berth == berth
    and record.duty_ticks == post.trace[week * calendar.week..(week + 1) * calendar.week].count(
      reading => not reading.is_resting
    )
    and tallies(record, post, berth, threats)
    and record.false_alarms == watch.ledger.entries.count(
      entry => entry.at / calendar.week == week
        and entry.news is :false_alarm(closure)
        and closure.raised_by.has(berth)
    )
}

// Water takes a tick to get from one berth to the next, so each clam's hour starts at its own time.
spec fn tallies(record: Record, post: Post, berth: Berth, threats: [Surge]) -> Bool {
  record.warnings == threats.count(surge => warns(post, surge.from + berth))
    and record.misses == threats.count(surge => misses(post, surge.from + berth))
}

// A clam warns by shutting for the water within an hour of that water reaching it.
spec fn warns(post: Post, reached_at: Int) -> Bool {
  any tick, reading in post.trace {
    0 <= tick - reached_at < hour and reading.shell == :shut(:water)
  }
}

// It misses if it's on duty for all of that hour, and doesn't.
spec fn misses(post: Post, reached_at: Int) -> Bool {
  not warns(post, reached_at) and every tick, reading in post.trace {
    not (0 <= tick - reached_at < hour and reading.is_resting)
  }
}

// One tick at a post, with the post as it was before and after.
pub spec data Turn { before: Post, after: Post, muster: Muster, is_shaking: Bool }

// Every clam can earn its keep. Whatever its quirk, one that stays on duty and isn't hungry is
// credited with a warning of any water that it minds, even if it's fed or startled in that hour.
pub proof fn a_kept_clam_warns(turns: [Turn], reached_at: Tick, water: Water) {
  require turns.size == hour and reached_at + hour <= calendar.season
  require turns[0].before.trace.size == reached_at
    and quirk.minds(turns[0].before.clam.quirk, water)
  require every i, turn in turns {
    Turn { before, after, muster, is_shaking } = turn
    after.has_lived(before, Conditions {
      tick: reached_at + i,
      muster,
      flume_water: water,
      is_shaking,
    })
      and not before.is_resting(muster)
      and not before.clam.is_hungry()
  }

  require every i in 1..hour {
    (earlier, later) = (turns[i - 1].after, turns[i].before)
    later.trace == earlier.trace
      and (later.clam == earlier.clam or later.clam == earlier.clam.fed())
  }

  claim warns(turns[hour - 1].after, reached_at)
}

type Response = warned | missed | excused

// What a clam did about bad water that came to its berth at this tick. One that merely happened to
// be asleep gets no credit, and one that was resting for any of that hour gets no blame.
fn response(post: Post, reached_at: Tick) -> Response {
  claim (result == :warned) == warns(post, reached_at)
  claim (result == :missed) == misses(post, reached_at)

  readings = post.trace[reached_at..reached_at + prompt]
  if readings.any(reading => reading.shell == :shut(:water)) { return :warned }
  if readings.any(reading => reading.is_resting) { :excused } else { :missed }
}

fn is_blamed(berth: Berth, entry: Entry) -> Bool {
  entry.news is :false_alarm(closure) and closure.raised_by.has(berth)
}
