// The weekly report, which says which clams earned their keep.
import fields
import ./calendar { Tick, Week, hour }
import ./ledger { Entry, Trust }
import ./post { Post }
import ./river { Berth, Surge, berth_count }
import ./watch { Watch }

// A warning is only of use if it comes this soon after the water.
const prompt = hour

pub table Verdict | label: Str {
  earned          | "Earned its keep"
  cried_wolf      | "Cried wolf"
  let_it_pass     | "Let it pass"
  untested        | "Not put to the test"
}

pub Verdict is fields.Fields

pub data Record { berth: Berth, duty_ticks: Size, warnings: Size, misses: Size, false_alarms: Size }

pub fn Record.verdict(self) -> Verdict {
  claim (result == :earned) == (@warnings > @misses + @false_alarms)

  // No clam is accused of what it didn't do.
  claim if result == :cried_wolf { @false_alarms > 0 }
  claim if result == :let_it_pass { @misses > 0 }

  if @warnings > @misses + @false_alarms { return :earned }
  if @false_alarms > @misses { return :cried_wolf }
  if @misses > 0 { :let_it_pass } else { :untested }
}

pub data Report {
  entries: List<Entry>,
  records: List<Record>,
  trust_before: Trust,
  trust_after: Trust,
}

pub fn weeks_done(watch: Watch) -> Int { watch.works.now / calendar.week }

pub fn of_week(watch: Watch, week: Week) -> Report {
  require week < weeks_done(watch)

  (from, to) = (week * calendar.week, (week + 1) * calendar.week)
  entries = watch.ledger.entries.filter(entry => from <= entry.at < to)
  surges = watch.works.river.surges.filter(surge => surge.water.is_bad and from <= surge.from < to)
  records = List.filled_by(berth_count, berth => {
    post = watch.works.posts[berth]
    responses = surges.map(surge => response(post, surge.from + berth))
    Record {
      berth,
      duty_ticks: post.trace[from..to].count(reading => not reading.is_resting),
      warnings: responses.count(it => it == :warned),
      misses: responses.count(it => it == :missed),
      false_alarms: entries.count(entry => is_blamed(berth, entry)),
    }
  })

  Report {
    entries,
    records,
    trust_before: watch.ledger.trust_at(max(from - 1, 0)),
    trust_after: watch.ledger.trust_at(to - 1),
  }
}

type Response = warned | missed | excused

// What a clam did about bad water that came to its berth at this tick. One that merely happened to
// be asleep gets no credit, and one that was resting for any of that hour gets no blame.
fn response(post: Post, reached_at: Tick) -> Response {
  readings = post.trace[reached_at..reached_at + prompt]
  if readings.any(reading => reading.shell == :shut(:water)) { return :warned }
  if readings.any(reading => reading.is_resting) { :excused } else { :missed }
}

fn is_blamed(berth: Berth, entry: Entry) -> Bool {
  entry.news is :false_alarm(closure) and closure.raised_by.has(berth)
}
