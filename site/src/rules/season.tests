// Whole seasons, played through Watch as the page plays them, beside a plain account of the game.
// The account has its own figures and calls none of the rules, so that a slip in one isn't in both.
import random
import ./calendar { Tick }
import ./helpers { Habits, whim }
import ./ledger { Closure, Entry, News }
import ./report { Record }
import ./river { Berth, River }
import ./watch { Order, Watch }

// What someone would know who had heard the keeper's orders and watched the shells.
data Account {
  quorum: Int = 4,
  wait: Int = 4,
  rotas: List<List<Bool>> =
    List.filled_by(8, berth => List.filled_by(4, shift => shift == berth % 4)),
  is_left: List<Bool> = List.filled(8, false),
  meals: List<List<Tick>> = List.filled(8, []),
  // When All hands was pressed, unless it has been stood down.
  pressed_at: Int? = none,
  // Until when each clam is full from a porter's meal, unless its rota has changed since.
  excused_until: List<Int> = List.filled(8, 0),
  // For each tick, the clams that were resting, and those that counted as it began.
  resting: List<List<Berth>> = [],
  counted: List<List<Berth>> = [],
  alarms: List<Bool> = [],
}

const berths: List<Berth> = [0, 1, 2, 3, 4, 5, 6, 7]

fn Account.hear(edit self, order: Order, watch: Watch) {
  match order {
    :set_dials(quorum, wait) => {
      @quorum = quorum
      @wait = wait
    }
    :rest(berth, shift, is_resting) => {
      @rotas[berth][Int(shift)] = is_resting
      @excused_until[berth] = 0
    }
    :leave_to_porter(berth, is_left) => @is_left[berth] = is_left
    :feed(berth) => _ = @offer_meal(berth, watch)
    :all_hands => @pressed_at = watch.works.now
    :stand_down => @pressed_at = none
    :guess(_, _) => {}
  }
}

fn Account.offer_meal(edit self, berth: Berth, watch: Watch) -> Bool {
  will_eat = watch.works.posts[berth].clam.food < 700
  if will_eat { @meals[berth].push(watch.works.now) }
  will_eat
}

fn Account.rests(self, berth: Berth, tick: Int) -> Bool {
  is_called_up = @pressed_at is some(at) and tick < at + 12 and tick >= @excused_until[berth]
  @rotas[berth][tick % 144 / 36] and not is_called_up
}

// Takes down the porter's meals, as the clock is about to move.
fn Account.follow_porter(edit self, watch: Watch) {
  now = watch.works.now
  for berth in berths {
    is_due = @is_left[berth] and ticks(now, now + 24).all(tick => @rests(berth, tick))
    if is_due and @offer_meal(berth, watch) {
      is_glutton = watch.works.posts[berth].clam.quirk == :glutton
      @excused_until[berth] = now + (if is_glutton { 24 } else { 8 })
    }
  }
}

// Takes down the next tick, from the shells of the ticks before it.
fn Account.observe(edit self, watch: Watch) {
  tick = @alarms.size
  resting = berths.filter(berth => @rests(berth, tick))
  counted = berths.filter(
    berth => not resting.has(berth)
      and tick >= @wait
      and watch.works.posts[berth].trace[tick - @wait..tick].all(it => it.shell is not :open(_))
      and @resting[tick - @wait..tick].all(it => not it.has(berth))
  )
  @alarms.push(counted.size >= @quorum)
  @resting.push(resting)
  @counted.push(counted)
}

fn ticks(from: Int, to: Int) -> List<Int> { List.filled_by(to - from, i => from + i) }

fn Account.was_shut(self, tick: Int) -> Bool { @alarms[max(tick - 11, 0)..tick + 1].has(true) }

fn is_bad_at_gate(river: River, tick: Int) -> Bool {
  river.surges.any(surge => surge.water != :cloudy and surge.from <= tick - 12 < surge.to)
}

// The logbook of a finished season, but for the guesses. Of two entries at one time, the
// laboratory's comes first.
fn Account.logbook(self, river: River) -> List<Entry> {
  var entries = List<Entry>()
  for surge in river.surges {
    if surge.water == :cloudy { continue }
    leaked = ticks(surge.from + 12, surge.to + 12).count(tick => not @was_shut(tick))
    news = if leaked == 0 { News.kept_out(surge) } else { :let_through(surge, leaked) }
    entries.push(Entry { at: surge.to + 12, news })
  }

  for from in 192..4032 {
    if not @was_shut(from) or (from > 192 and @was_shut(from - 1)) { continue }
    to = ticks(from, 4032).first_where(tick => not @was_shut(tick)) else 4032
    raised_by = @counted[from]
    entries.push(Entry { at: from, news: :alarm(raised_by) })
    for at in from + 72..to by 72 { entries.push(Entry { at, news: :dry_taps }) }
    monday = from / 1008 * 1008 + 1008
    if not ticks(from, min(to, monday)).any(tick => is_bad_at_gate(river, tick)) {
      entries.push(Entry {
        at: min(to, monday - 1),
        news: :false_alarm(Closure { from, raised_by }),
      })
    }
  }

  entries.sorted_by(entry => entry.at)
}

fn Account.record(self, watch: Watch, logbook: [Entry], week: Int, berth: Berth) -> Record {
  var warnings = 0, misses = 0
  for surge in watch.works.river.surges {
    if surge.water == :cloudy or surge.from / 1008 != week { continue }
    first_hour = ticks(surge.from + berth, surge.from + berth + 6)
    if first_hour.any(tick => watch.works.posts[berth].trace[tick].shell == :shut(:water)) {
      warnings += 1
    } else if first_hour.all(tick => not @resting[tick].has(berth)) {
      misses += 1
    }
  }

  duty_ticks = @resting[week * 1008..week * 1008 + 1008].count(resting => not resting.has(berth))
  false_alarms = logbook.count(
    entry => entry.news is :false_alarm(closure)
      and closure.from / 1008 == week
      and closure.raised_by.has(berth)
  )
  Record { berth, duty_ticks, warnings, misses, false_alarms }
}

// This keeper feeds often enough to keep the clams alert, and meddles with everything else.
const attentive = Habits { ticks: 60, meals: 3, rota_edits: 2 }

fn play_and_compare(seed: Int) -> List<Entry> {
  var watch = Watch(seed), account = Account {}, rng = random.new(seed)
  for _ in 0..192 { account.observe(watch) }
  for tick in 192..4032 {
    if whim(edit rng, attentive) is some(order) {
      account.hear(order, watch)
      watch.obey(order)
    }

    account.observe(watch)
    expect watch.works.is_sounding() == account.alarms[tick]
    expect watch.works.is_gate_shut() == account.was_shut(tick)
    expect ledger.counting(watch.works) == account.counted[tick]
    account.follow_porter(watch)
    watch.tick()
  }

  expect watch.works.posts.map(post => post.meals) == account.meals
  for berth, post in watch.works.posts {
    expect post.trace.map(it => it.is_resting) == account.resting.map(it => it.has(berth))
  }

  logbook = account.logbook(watch.works.river)
  expect watch.is_over() and watch.ledger.entries == logbook
  for week in 0..4 {
    expect report.of_week(watch, week).records
      == berths.map(berth => account.record(watch, logbook, week, berth))
  }

  logbook
}

test "the alarm, gate, meals, logbook and reports agree with a plain account" (seed: u32) {
  _ = play_and_compare(seed)
}

test "the seasons that are compared with the plain account have every kind of news in them" {
  entries = ticks(0, 4).flat_map(play_and_compare)
  news = entries.map(entry => entry.news)
  expect news.any(it => it is :kept_out(_)) and news.any(it => it is :let_through(_, _))
  expect news.any(it => it is :false_alarm(_)) and news.has(:dry_taps)
  expect entries.any(entry => entry.news is :false_alarm(_) and entry.at % 1008 == 1007)
}
