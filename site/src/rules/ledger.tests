import ./alarm { Dials }
import ./helpers { surge_of, works_of }
import ./river { River }

fn ledger_after(take works: Works, ticks: Int) -> Ledger {
  var ledger = Ledger()
  for _ in 0..ticks {
    ledger.watch_gate(works)
    works.tick()
    ledger.test_water(works)
  }

  ledger
}

const flood = Surge { water: :muddy, from: 10, to: 30 }

test "a flood that's kept out earns trust" {
  ledger = ledger_after(works_of(:wakeful, River { surges: [flood] }), 60)
  expect ledger.entries
    == [Entry { at: 17, news: :alarm([0, 1, 2, 3]) }, Entry { at: 42, news: :kept_out(flood) }]
  expect ledger.trust_at(41) == 40 and ledger.trust_at(42) == 44
}

test "a late alarm costs trust for what got through, but isn't called false" {
  var works = works_of(:wakeful, River { surges: [flood] })
  works.set_dials(Dials { quorum: 8, wait: 8 })
  ledger = ledger_after(works, 60)
  expect ledger.entries[1..] == [Entry { at: 42, news: :let_through(flood, 3) }]
  expect ledger.trust_at(60) == 32
}

test "a flood that nobody minds all gets through" {
  ledger = ledger_after(works_of(:mudlark, River { surges: [flood] }), 60)
  expect ledger.entries == [Entry { at: 42, news: :let_through(flood, 20) }]
  expect ledger.trust_at(60) == 28
}

test "an alarm for cloudy water is found to be false when the gate opens again" {
  ledger = ledger_after(works_of(:fussy, surge_of(:cloudy, 10, 30)), 60)
  expect ledger.entries[1..]
    == [Entry { at: 46, news: :false_alarm(Closure { from: 17, raised_by: [0, 1, 2, 3] }) }]
  expect ledger.trust_at(60) == 36
}

test "keeping the gate shut for good runs the taps dry, and trust stops at nothing" {
  var works = works_of(:jumpy, River { trucks: List.filled_by(80, i => i * 6) })
  ledger = ledger_after(works, 480)
  dry = ledger.entries.filter(entry => entry.news == :dry_taps)
  expect dry.map(entry => entry.at) == [76, 148, 220, 292, 364, 436]
  expect ledger.trust_at(76) == 30 and ledger.trust_at(480) == 0
}
