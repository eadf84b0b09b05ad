import ./alarm { Dials }
import ./helpers { surge_of, works_of }
import ./river { River }

fn ledger_after(take works: Works, ticks: Int) -> Ledger {
  var ledger = Ledger()
  for _ in 0..ticks {
    ledger.watch_gate(works)
    works.tick()
    ledger.test_water(works)
  }

  ledger
}

const flood = Surge { water: :muddy, from: 10, to: 30 }

test "a flood that's kept out earns trust" {
  ledger = ledger_after(works_of(:wakeful, River { surges: [flood] }), 60)
  expect ledger.entries
    == [Entry { at: 17, news: :alarm([0, 1, 2, 3]) }, Entry { at: 42, news: :kept_out(flood) }]
  expect ledger.trust_at(41) == 40 and ledger.trust_at(42) == 44
}

test "a late alarm costs trust for what got through, but isn't called false" {
  var works = works_of(:wakeful, River { surges: [flood] })
  works.set_dials(Dials { quorum: 8, wait: 8 })
  ledger = ledger_after(works, 60)
  expect ledger.entries[1..] == [Entry { at: 42, news: :let_through(flood, 3) }]
  expect ledger.trust_at(60) == 32
}

test "a flood that nobody minds all gets through" {
  ledger = ledger_after(works_of(:mudlark, River { surges: [flood] }), 60)
  expect ledger.entries == [Entry { at: 42, news: :let_through(flood, 20) }]
  expect ledger.trust_at(60) == 28
}

test "an alarm for cloudy water is found to be false when the gate opens again" {
  ledger = ledger_after(works_of(:fussy, surge_of(:cloudy, 10, 30)), 60)
  expect ledger.entries[1..]
    == [Entry { at: 46, news: :false_alarm(Closure { from: 17, raised_by: [0, 1, 2, 3] }) }]
  expect ledger.trust_at(60) == 36
}

// Four clams are fed at the start, which shuts the gate from tick 4 until just before tick 20. They
// are mudlarks, so a flood makes no difference to that.
fn is_called_false(flood_from: Tick, flood_to: Tick) -> Bool {
  var works = works_of(:mudlark, surge_of(:muddy, flood_from, flood_to))
  for berth in 0..4 { works.feed(berth) }
  ledger_after(works, 60).entries
    .has(Entry { at: 20, news: :false_alarm(Closure { from: 4, raised_by: [0, 1, 2, 3] }) })
}

// Water takes 12 ticks to get to the gate. Bad water that's only in the flume justifies nothing.
test is_called_false {
  0, 2   => false
  7, 30  => false
  8, 30  => true
  19, 30 => true
}

// Trucks keep these clams shut all the time, and the first is on duty for just long enough that the
// alarm sounds from the tick `from` until just before `to`. The gate opens 11 ticks after that.
fn false_alarm_times(from: Tick, to: Tick, flood_at_gate: Tick? = none) -> List<Tick> {
  var river = River { trucks: List.filled_by(400, i => i * 6) }
  if flood_at_gate is some(at) {
    river.surges.push(Surge { ..flood, from: at - 12, to: at - 6 })
  }

  var works = works_of(:jumpy, river), ledger = Ledger()
  works.set_dials(Dials { quorum: 1, wait: 1 })
  for tick in 0..2100 {
    for berth in 0..8 {
      works.set_rest(berth, works.shift(), not (berth == 0 and from - 1 <= tick < to))
    }

    ledger.watch_gate(works)
    works.tick()
  }

  ledger.entries.filter(entry => entry.news is :false_alarm(_)).map(entry => entry.at)
}

// The first week's last tick is 1007.
test false_alarm_times {
  990, 995, none   => [1006]
  990, 996, none   => [1007]
  990, 997, none   => [1007]
  990, 998, none   => [1007]
  1007, 1008, none => [1007]
  1008, 1009, none => [1020]
  990, 2050, none  => [1007]
  990, 1020, 1007  => []
  990, 1020, 1008  => [1007]
  990, 2050, 1000  => []
}

test "an alarm names every clam that's counted, and none that's resting or open" {
  var works = works_of(:wakeful, River {})
  for berth in [0, 2, 3, 5, 6, 7] { works.feed(berth) }
  works.set_rest(3, :night, true)
  expect ledger_after(works, 5).entries == [Entry { at: 4, news: :alarm([0, 2, 5, 6, 7]) }]
}

test "trust above 100 isn't banked, and none is owed below 0" {
  var ledger = Ledger()
  for at in 0..20 { ledger.add(at, :kept_out(flood)) }
  for at in 20..40 { ledger.add(at, :dry_taps) }
  ledger.add(40, :kept_out(flood))
  expect [13, 14, 19, 20, 39, 40].map(at => ledger.trust_at(at)) == [96, 100, 100, 90, 0, 4]
}

fn cost_of_leak(ticks: Size) -> Int { -News.let_through(flood, ticks).trust_change() }

test cost_of_leak {
  1 => 4
  4 => 10
  5 => 12
  6 => 12
}

test "keeping the gate shut for good runs the taps dry, and trust stops at nothing" {
  var works = works_of(:jumpy, River { trucks: List.filled_by(80, i => i * 6) })
  ledger = ledger_after(works, 480)
  dry = ledger.entries.filter(entry => entry.news == :dry_taps)
  expect dry.map(entry => entry.at) == [76, 148, 220, 292, 364, 436]
  expect ledger.trust_at(76) == 30 and ledger.trust_at(480) == 0
}
