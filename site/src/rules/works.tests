import ./almanac
import ./colony
import ./helpers { run_to, surge_of, works_of }

fn ticks_where(works: Works, holds: fn(Tick) -> Bool) -> List<Int> {
  List.filled_by(works.now, tick => tick).filter(tick => holds(tick))
}

fn span(from: Int, to: Int) -> List<Int> { List.filled_by(to - from, i => from + i) }

test "a flood shuts the clams one after another, and the alarm follows the fourth" {
  var works = works_of(:wakeful, surge_of(:muddy, 10, 30))
  run_to(edit works, 60)
  for berth in 0..8 {
    shut = ticks_where(works, tick => works.posts[berth].trace[tick].is_shut())
    expect shut == span(10 + berth, 30 + berth)
  }

  // The fourth clam shuts at 13, and has had four ticks by 17. The fifth opens during tick 34.
  expect ticks_where(works, tick => works.alarms[tick]) == span(17, 35)
  expect ticks_where(works, tick => works.was_gate_shut(tick)) == span(17, 46)
  expect ticks_where(works, tick => works.delivered(tick) == :muddy).is_empty()
}

test "an alarm that waits for all eight lets the head of a flood through" {
  var works = works_of(:wakeful, surge_of(:muddy, 10, 30))
  works.set_dials(Dials { quorum: 8, wait: 8 })
  run_to(edit works, 60)
  expect ticks_where(works, tick => works.delivered(tick) == :muddy) == [22, 23, 24]
}

test "resting a clam takes it out of the count at once" {
  var works = works_of(:wakeful, River {})
  for berth in 0..4 { works.feed(berth) }
  run_to(edit works, 4)
  expect works.is_sounding() and works.is_gate_shut()
  works.set_rest(2, :night, true)
  expect not works.is_sounding() and not works.counts(2) and works.counts(3)
}

type Step = wait(u8) | feed(Berth) | rest(Berth, Shift, Bool) | turn(Dials)

test "the alarm and the gate agree with a plain tally" (seed: u32, steps: List<Step>) {
  var works = Works(almanac.plan(seed), colony.deal(seed))
  var shut_for = [0; 8], since_alarm = 99
  for step in steps {
    match step {
      :feed(berth) => works.feed(berth)
      :rest(berth, shift, is_resting) => works.set_rest(berth, shift, is_resting)
      :turn(dials) => works.set_dials(dials)
      :wait(ticks) => for _ in 0..min(Int(ticks), calendar.season - works.now) {
        var agreeing = 0
        for berth, post in works.posts {
          if not post.rota[works.now % 144 / 36] and shut_for[berth] >= works.dials.wait {
            agreeing += 1
          }
        }

        since_alarm = if agreeing >= works.dials.quorum { 0 } else { since_alarm + 1 }
        expect works.is_sounding() == (since_alarm == 0)
        expect works.is_gate_shut() == (since_alarm < 12)
        works.tick()
        expect works.was_gate_shut(works.now - 1) == (since_alarm < 12)
        for berth, post in works.posts {
          was_resting = post.rota[(works.now - 1) % 144 / 36]
          shut_for[berth] = if was_resting or post.trace[works.now - 1].shell is :open(_) {
            0
          } else {
            shut_for[berth] + 1
          }
        }
      }
    }
  }
}
