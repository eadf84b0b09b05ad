// Games for the tests to start from. Unless a test asks for another, the season is that of seed 1.
import ./calendar { Tick, arrival }
import ./watch { DatedOrder, Diary, Order, Watch, replay }

// Each clam's berth, with its quirk in that season and the hours that it rests at first.
pub const mabel = 0  // Wakeful, 00–06
pub const otto = 1   // Glutton, 06–12
pub const pearl = 2  // Stoic, 12–18
pub const gus = 3    // Mudlark, 18–24
pub const ida = 4    // Sleepyhead, 00–06
pub const basil = 5  // Fussy, 06–12
pub const nell = 6   // Delicate, 12–18
pub const cosmo = 7  // Jumpy, 18–24

pub fn diary_at(now: Tick, orders: [(Tick, Order)] = [], seed: Int = 1) -> Diary {
  Diary { seed, now, orders: orders.map(((at, order)) => DatedOrder { at, order }) }
}

pub fn played(now: Tick, orders: [(Tick, Order)] = [], seed: Int = 1) -> Watch {
  replay(diary_at(now, orders, seed))
}

// Several orders that are given at one time.
pub fn all_at(tick: Tick, orders: [Order]) -> List<(Tick, Order)> {
  orders.map(order => (tick, order))
}

// On arrival, all eight are left to the porter.
pub fn all_left_to_porter() -> List<(Tick, Order)> {
  all_at(arrival, List.filled_by(8, berth => Order.leave_to_porter(berth, true)))
}

// On arrival, every quirk is guessed right, and so is known from Wednesday on.
pub fn all_guessed() -> List<(Tick, Order)> {
  posts = Watch(1).works.posts
  all_at(arrival, List.filled_by(8, berth => Order.guess(berth, posts[berth].clam.quirk)))
}
