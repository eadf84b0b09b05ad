// The town's side of the story: what it hears from the works, and how far it trusts the clams.
import ./calendar { Tick, hour, week }
import ./quirk { Quirk }
import ./river { Berth, Surge, berth_count, gate_place }
import ./works { Works }

// A season has 15 floods and spills, so only a faultless one ends at 100.
pub const first_trust = 40

// The water tower runs dry if the gate stays shut for this long.
pub const tower_lasts = 12 * hour

pub type Trust = Int where 0 <= it <= 100

// A spell for which the gate is shut. It's justified once it has turned away some bad water.
pub data Closure { from: Tick, raised_by: List<Berth>, is_justified: Bool = false }

pub type News =
  | alarm(raised_by: List<Berth>)
  | false_alarm(Closure)
  | kept_out(Surge)
  | let_through(Surge, ticks: Size)
  | dry_taps
  | guess_marked(Berth, Quirk, is_right: Bool)

pub data Entry { at: Tick, news: News }

pub fn News.trust_change(self) -> Int {
  // These are the figures on the help sheet.
  claim match self {
    :kept_out(_) => result == 4
    :let_through(_, _) => -12 <= result < 0
    :false_alarm(_) => result == -4
    :dry_taps => result == -10
    :alarm(_) | :guess_marked(_, _, _) => result == 0
  }

  match self {
    :alarm(_) | :guess_marked(_, _, _) => 0
    :false_alarm(_) => -4
    :kept_out(_) => 4
    :let_through(_, ticks) => -min(2 + 2 * ticks, 12)
    :dry_taps => -10
  }
}

pub type Ledger { pub readonly entries: List<Entry>, pub readonly closure: Closure? = none }

pub fn Ledger.new() -> Ledger { Ledger { entries: [] } }

pub fn Ledger.add(edit self, at: Tick, take news: News) { @entries.push(Entry { at, news }) }

// The town's trust after all the news up to and including this time.
pub fn Ledger.trust_at(self, tick: Tick) -> Trust {
  claim result == trust_after(@entries, tick)

  var trust: Trust = first_trust
  for entry in @entries {
    if entry.at <= tick { trust = (trust + entry.news.trust_change()).clamp(0, 100) }
  }

  trust
}

// Each piece of news moves the trust in turn. None is banked above 100, or owed below 0.
pub spec fn trust_after(entries: [Entry], tick: Tick) -> Int {
  latest = entries.last() else return first_trust
  before = trust_after(entries[..entries.size - 1], tick)
  if latest.at > tick { before } else { max(min(before + latest.news.trust_change(), 100), 0) }
}

// Call this just before each tick, when the keeper can no longer change the dials for it.
pub fn Ledger.watch_gate(edit self, works: Works) {
  claim @closure == next_closure(old @closure, works)
  claim @entries == old @entries + gate_reports(old @closure, works)

  if not works.is_gate_shut() {
    closure = @closure.take() else return
    @judge(closure, works.now)
    return
  }

  if @closure is none {
    raised_by = counting(works)
    @closure = Closure { from: works.now, raised_by }
    @add(works.now, :alarm(raised_by))
  }

  if edit @closure is some(closure) {
    if works.river.water_at(gate_place, works.now).is_bad { closure.is_justified = true }
    shut_for = works.now - closure.from
    if shut_for > 0 and shut_for % tower_lasts == 0 { @add(works.now, :dry_taps) }
  }

  if (works.now + 1) % week == 0 and @closure is some(closure) { @judge(closure, works.now) }
}

// An alarm is judged when the gate opens or its week ends, whichever is first. So one from an
// earlier week has been judged already.
fn Ledger.judge(edit self, take closure: Closure, now: Tick) {
  if closure.from / week == now / week and not closure.is_justified {
    @add(now, :false_alarm(closure))
  }
}

// The spell that the gate is in once the coming tick has begun, given the one that it was in.
pub spec fn next_closure(closure: Closure?, works: Works) -> Closure? {
  if not works.is_gate_shut() { return none }
  spell = closure else Closure { from: works.now, raised_by: counting(works) }
  turns_away_bad_water = works.river.water_at(gate_place, works.now).is_bad
  Closure { ..spell, is_justified: spell.is_justified or turns_away_bad_water }
}

// What the town hears of the gate in the coming tick.
pub spec fn gate_reports(closure: Closure?, works: Works) -> [Entry] {
  at = works.now
  news: [Entry] = match (closure, works.is_gate_shut()) {
    (none, true) => [Entry { at, news: :alarm(counting(works)) }]
    (some(spell), true) if at > spell.from and (at - spell.from) % (12 * hour) == 0 => [
      Entry { at, news: :dry_taps },
    ]
    else => []
  }

  spell = spell_to_judge(closure, works) else return news
  if spell.is_justified { news } else { news + [Entry { at, news: :false_alarm(spell) }] }
}

// The spell of this week's, if any, that the coming tick ends or that outlasts the week.
pub spec fn spell_to_judge(closure: Closure?, works: Works) -> Closure? {
  if works.is_gate_shut() and works.now % week != week - 1 { return none }
  spell = try (if works.is_gate_shut() { next_closure(closure, works) } else { closure })
  if spell.from / week == works.now / week { spell } else { none }
}

// Call this just after each tick. The laboratory reports on bad water once all of it has gone by.
pub fn Ledger.test_water(edit self, works: Works) {
  claim @closure == old @closure
    and @entries == old @entries + lab_reports(works, works.river.surges)

  for surge in works.river.surges {
    if not surge.water.is_bad or surge.gone_at() != works.now { continue }
    var ticks = 0
    for tick in surge.from + gate_place..works.now {
      invariant ticks == ticks_delivered(works, surge, tick)

      if works.delivered(tick) == surge.water { ticks += 1 }
    }

    @add(works.now, if ticks == 0 { :kept_out(surge) } else { :let_through(surge, ticks) })
  }
}

// What the laboratory has to say about the floods and spills that have just gone past the gate.
pub spec fn lab_reports(works: Works, surges: [Surge]) -> [Entry] {
  surges
    .filter(surge => surge.water.is_bad and surge.to + gate_place == works.now)
    .map(surge => Entry { at: works.now, news: lab_result(works, surge) })
}

pub spec fn lab_result(works: Works, surge: Surge) -> News {
  ticks = ticks_delivered(works, surge, works.now)
  if ticks == 0 { :kept_out(surge) } else { :let_through(surge, ticks) }
}

// For how many ticks before `until` the town was given this surge's water.
pub spec fn ticks_delivered(works: Works, surge: Surge, until: Int) -> Int {
  range_list(surge.from + gate_place, until).count(tick => works.delivered(tick) == surge.water)
}

// The clams that the alarm is counting, and so the only ones that can be blamed for it.
pub fn counting(works: Works) -> List<Berth> {
  // It lists each clam that's counted, once, from upstream to downstream.
  claim every berth in 0..berth_count { result.has(berth) == works.is_counted(berth) }
  claim every i in 1..result.size { result[i - 1] < result[i] }

  // So the panel's lamps are all lit just when the alarm sounds.
  claim (result.size >= works.dials.quorum) == works.is_sounding()

  var berths = List<Berth>()
  for berth in 0..berth_count {
    if works.counts(berth) { berths.push(berth) }
  }

  berths
}
