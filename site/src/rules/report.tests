import ./clam { Clam }
import ./diaries { played }
import ./post { Reading }

fn verdict_for(warnings: Size, misses: Size, false_alarms: Size) -> Verdict {
  Record { berth: 0, duty_ticks: 0, warnings, misses, false_alarms }.verdict()
}

test verdict_for {
  0, 0, 0 => :untested
  1, 0, 0 => :earned
  3, 1, 1 => :earned
  2, 1, 1 => :let_it_pass
  1, 0, 1 => :cried_wolf
  0, 2, 1 => :let_it_pass
}

// The water comes at tick 1, so its hour is all but the first and last marks. "." is open, "W" is
// shut for the water, "Z" is asleep and "r" is resting.
fn response_to(line: Str) -> Response {
  trace = line.bytes.map(mark => Reading {
    shell: match mark {
      'W' => :shut(:water)
      'Z' => :shut(:sleepy)
      else => :open(50)
    },
    is_resting: mark == 'r',
  })

  response(Post { clam: Clam(:jumpy, 72, 500), trace }, 1)
}

test response_to {
  ".W......" => :warned
  "......W." => :warned
  ".rrrr.W." => :warned
  "..Wrrrrr" => :warned
  "W......W" => :missed
  "ZZZZZZZZ" => :missed
  "r......r" => :missed
  ".r......" => :excused
  "......r." => :excused
  "rrrrrrrr" => :excused
}

// With seed 1, floods come on Tuesday at 15:20 and Saturday at 15:50, and a spill on Thursday at
// 03:40. Nobody feeds the clams here, so all but Otto are alert only for the first of those.
test "a neglected week, clam by clam" {
  report = of_week(played(calendar.week), 0)
  expect report.records.map(record => record.warnings) == [1, 0, 0, 0, 1, 1, 0, 1]
  expect report.records.map(record => record.misses) == [1, 3, 1, 3, 1, 2, 1, 2]
  expect report.records.map(record => record.false_alarms) == [0, 0, 0, 1, 1, 1, 0, 1]
  expect report.records.all(record => record.duty_ticks == 7 * 108)
  expect report.trust_before == 40 and report.trust_after == 22
}

test "a report doesn't change later, and the next one takes up where it left off" (seed: u32) {
  first = of_week(played(calendar.week, seed: seed), 0)
  later = played(2 * calendar.week, seed: seed)
  expect of_week(later, 0) == first
  expect of_week(later, 1).trust_before == first.trust_after
  expect of_week(later, 1).trust_after == later.trust()
}
