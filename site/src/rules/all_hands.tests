// All hands, in the season of seed 1. An hour is six ticks.
import ./calendar { Tick, arrival, season, week }
import ./diaries { basil, mabel, nell, otto, pearl, played }
import ./ledger { Entry }
import ./moments { first_flood, tue }
import ./report { Record }
import ./river { Berth }
import ./watch { Watch }

fn records(watch: Watch) -> List<Record> { report.of_week(watch, 0).records }

fn duty_ticks(watch: Watch) -> List<Int> { records(watch).map(record => record.duty_ticks) }

fn in_hours(hours: [Int]) -> List<Int> { hours.map(it => it * 6) }

// A pen's readings, with "r" for one at rest and "D" for one on duty.
fn drawn(watch: Watch, berth: Berth, from: Tick, to: Tick) -> Text {
  watch.works.posts[berth].trace[from..to].map(it => if it.is_resting { "r" } else { "D" }).join("")
}

test "at All hands, the resting clams stand two hours of duty, and go back to their rotas" {
  watch = played(week, [(arrival, :all_hands)])
  expect drawn(watch, otto, tue(7, 50), tue(10, 20)) == "rDDDDDDDDDDDDrr"
  expect duty_ticks(watch) == in_hours([126, 128, 126, 126, 126, 128, 126, 126])
  expect watch.works.posts.map(post => post.rota) == Watch(1).works.posts.map(post => post.rota)
}

test "All hands lasts across a change of shift" {
  watch = played(week, [(tue(11, 0), :all_hands)])
  expect drawn(watch, otto, tue(10, 50), tue(11, 20)) == "rDD"
    and drawn(watch, pearl, tue(11, 50), tue(13, 20)) == "DDDDDDDrr"
  expect duty_ticks(watch) == in_hours([126, 127, 127, 126, 126, 127, 127, 126])
}

test "standing down before the clock moves leaves the week as it would have been" {
  (watch, untouched) = (played(week, [(arrival, :all_hands), (arrival, :stand_down)]), played(week))
  expect watch.works == untouched.works and watch.ledger == untouched.ledger
  expect duty_ticks(watch) == in_hours([126; 8]) and watch.trust() == 22
}

test "a new All hands gets two full hours" {
  watch =
    played(tue(12, 0), [(arrival, :all_hands), (tue(8, 30), :stand_down), (tue(9, 0), :all_hands)])
  expect drawn(watch, each(otto, basil), arrival, tue(11, 20)) == "DDDrrrDDDDDDDDDDDDrr"
}

test "clams that are called up meet the flood, count and are credited" {
  watch = played(week, [(first_flood, :set_dials(6, 4)), (first_flood, :all_hands)])
  expect watch.ledger.entries[0] == Entry { at: tue(17, 10), news: :alarm([0, 2, 4, 5, 6, 7]) }
  expect records(watch)[pearl].warnings == 1 and records(watch)[nell].warnings == 1

  without = played(week, [(first_flood, :set_dials(6, 4))])
  expect not without.ledger.entries.any(entry => entry.news is :alarm(_))
  expect records(without)[pearl].warnings == 0 and records(without)[nell].warnings == 0
}

test "a clam that's called up tires" {
  (before, after) = (played(arrival), played(tue(10, 0), [(arrival, :all_hands)]))
  expect after.works.posts[otto].clam.energy == before.works.posts[otto].clam.energy - 36
}

test "a rest that's put in the rota during All hands begins when that ends" {
  watch = played(tue(13, 0), [(arrival, :all_hands), (tue(8, 30), :rest(mabel, :morning, true))])
  expect drawn(watch, mabel, arrival, tue(12, 20)) == "D".repeat(12) + "r".repeat(12) + "DD"
}

test "All hands lasts across a week's end, but not the season's" {
  watch = played(week + 12, [(week - 6, :all_hands)])
  expect duty_ticks(watch) == in_hours([126, 126, 126, 127, 126, 126, 126, 127])
  expect drawn(watch, mabel, week, week + 8) == "DDDDDDrr"

  expect played(season - 1, [(season - 6, :all_hands)]).works.is_all_hands()
  expect not played(season, [(season - 6, :all_hands), (season, :all_hands)]).works.is_all_hands()
}
