import ./calendar { day }
import ./diaries { mabel, played }
import ./moments { sat, thu, wed }
import ./report

type Step = wait(u8) | give(Order)

test "a saved diary brings back the very same game" (seed: u32, steps: List<Step>) {
  var watch = Watch(seed)
  for step in steps {
    match step {
      :wait(ticks) => for _ in 0..ticks { watch.tick() }
      :give(order) => watch.obey(order)
    }
  }

  expect replay(json.decode<Diary>(json.encode(watch.diary()))) == watch
}

test "guesses are marked at midnight, and a known quirk stays known" {
  var watch = Watch(1)
  truth = watch.works.posts[0].clam.quirk
  watch.obey(:guess(0, truth))
  watch.obey(:guess(1, truth))
  watch.run_until(2 * day - 1)
  expect watch.notes[0].known is none and watch.notes[1].ruled_out.is_empty()
  watch.tick()
  expect watch.notes[0].known == truth and watch.notes[0].guess is none
  expect watch.notes[1].known is none and watch.notes[1].ruled_out == [truth]
  watch.obey(:guess(0, watch.works.posts[1].clam.quirk))
  expect watch.notes[0].known == truth and watch.notes[0].guess is none
}

// Saturday's flood is at Mabel's berth from 15:50, and her last meal runs low at 16:20.
test "a clam that grows hungry in a flood goes on counting toward the alarm" {
  var watch = played(sat(16, 30), [(wed(21, 30), :feed(mabel))])
  expect watch.works.posts[mabel].clam.is_hungry()
  for _ in 0..6 {
    expect watch.works.counts(mabel)
    watch.tick()
  }
}

test "the keeper never inherits a shut gate" (seed: u32) {
  expect not Watch(seed).works.is_gate_shut()
}

test "nothing changes once the season is over" {
  var watch = played(calendar.season)
  ended = copy watch
  watch.tick()
  watch.obey(:feed(0))
  expect watch.is_over() and watch == ended
}

// Feeds one hungry clam at a time, and only while it rests.
fn feed_carefully(edit watch: Watch) {
  for berth in 0..berth_count {
    is_peckish = watch.works.posts[berth].clam.food < 650
    is_shift_change = watch.works.now % calendar.shift_length == 0
    if is_peckish and is_shift_change and watch.works.is_resting(berth) { watch.obey(:feed(berth)) }
  }
}

// Rests each clam through its nap, and the delicate one for a second shift.
fn rest_through_naps(edit watch: Watch) {
  for berth in 0..berth_count {
    clam = copy watch.works.posts[berth].clam
    nap = Int(calendar.shift_at(clam.bedtime))
    for shift in Shift.all {
      is_extra = clam.quirk == :delicate and Int(shift) == (nap + 2) % 4
      watch.obey(:rest(berth, shift, Int(shift) == nap or is_extra))
    }
  }
}

test "a keeper who knows the clams wins the town over, and one who does nothing loses it" {
  seed = each(0..5)
  var watch = Watch(seed)
  watch.obey(:set_dials(3, 5))
  rest_through_naps(edit watch)
  while not watch.is_over() {
    feed_carefully(edit watch)
    watch.tick()
  }

  expect watch.trust() >= 75
  expect played(calendar.season, seed: seed).trust() <= 10
}

// Nobody rests, and each clam is fed as soon as it will eat.
test "a clam that's fed and on duty misses nothing that it minds, whatever its quirk" (seed: u32) {
  var watch = Watch(seed)
  for berth in 0..berth_count { watch.obey(:rest(berth, Shift.all[berth % 4], false)) }
  while not watch.is_over() {
    for berth in 0..berth_count {
      if watch.works.posts[berth].clam.has_appetite() { watch.obey(:feed(berth)) }
    }

    watch.tick()
  }

  for week, (floods, spills) in [(2, 1), (2, 1), (4, 0), (1, 4)] {
    for record in report.of_week(watch, week).records {
      is_mudlark = watch.works.posts[record.berth].clam.quirk == :mudlark
      expect record.warnings == spills + (if is_mudlark { 0 } else { floods })
    }
  }
}

test "caring for the clams leaves the dials where the keeper put them" {
  dials = Dials { quorum: each(1, 8), wait: each(1, 9) }
  var watch = Watch(1)
  watch.obey(:set_dials(dials.quorum, dials.wait))
  for order in [Order.feed(1), :rest(1, :night, true), :guess(1, Quirk.jumpy)] {
    watch.obey(order)
    watch.run_until(watch.works.now + day)
    expect watch.works.dials == dials
  }
}

test "a diary whose orders are early, out of turn or after its end still loads" {
  watch = played(
    0,
    [(0, :set_dials(2, 2)), (thu(11, 20), :set_dials(3, 3)), (wed(18, 40), :set_dials(5, 6))],
    seed: -1,
  )
  expect watch.works.now == thu(11, 20) and watch.works.dials == Dials { quorum: 5, wait: 6 }
  expect replay(watch.diary()) == watch
}

// A save is replayed, so a change to the weather, the deal or a clam's figures changes a season
// that's already under way. These figures were recorded, and not worked out. If you mean to make
// such a change, record them again.
test "a season that was saved before still turns out the same" {
  watch = replay(json.decode<Diary>("""
    \{"seed":7,"now":4032,"orders":[
      \{"at":192,"order":\{"set_dials":[3,5]}},
      \{"at":200,"order":\{"feed":1}},
      \{"at":200,"order":\{"rest":[2,"night",false]}},
      \{"at":200,"order":\{"rest":[2,"evening",true]}},
      \{"at":300,"order":\{"guess":[2,"jumpy"]}},
      \{"at":300,"order":\{"guess":[3,null]}},
      \{"at":420,"order":\{"feed":0}},
      \{"at":430,"order":\{"feed":4}},
      \{"at":440,"order":\{"feed":7}}
    ]}
    """))

  posts = watch.works.posts
  expect posts.map(post => post.trace.count(reading => reading.is_shut()))
    == [1207, 731, 551, 1296, 388, 396, 572, 2200]
  expect posts.map(post => post.clam.bedtime) == [3, 124, 16, 83, 12, 86, 45, 85]
  expect watch.works.river.surges.sum(surge => surge.from + 2 * surge.to) == 158291
  expect watch.works.river.trucks.sum() == 240819
  expect watch.ledger.entries.size == 86
  expect [1, 2, 3, 4, 5, 6, 7].map(days => watch.ledger.trust_at(days * day))
    == [40, 44, 40, 24, 16, 16, 12]
}
