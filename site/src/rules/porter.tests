import ./calendar { arrival, week }
import ./diaries { all_at, all_left_to_porter, basil, gus, mabel, otto, played }
import ./moments { dated, tue, wed }
import ./river { Berth }
import ./watch { Order, Watch, replay }

fn meals_of(watch: Watch, berth: Berth) -> List<Text> { watch.works.posts[berth].meals.map(dated) }

// When the clam is first fed in week 1, if these orders are given at this tick.
fn first_meal(berth: Berth, at: Tick, orders: [Order]) -> Text {
  meals_of(played(week, all_at(at, orders)), berth)[0]
}

fn ticks_full_on_duty(post: Post) -> Int {
  post.trace.count(reading => reading.shell == :shut(:full) and not reading.is_resting)
}

test "the porter feeds all eight for a week, starting when the clock moves" {
  var watch = played(arrival, all_left_to_porter())
  expect watch.works.posts.all(post => post.meals.is_empty())
  watch.tick()
  expect meals_of(watch, otto) == ["Tue 08:00"] and meals_of(watch, basil) == ["Tue 08:00"]

  watch.run_until(week)
  expect meals_of(watch, mabel) == ["Wed 00:00", "Thu 01:10", "Sat 00:00", "Sun 01:10"]
  expect meals_of(watch, otto)
    == ["Tue 08:00", "Wed 06:00", "Thu 06:00", "Fri 06:00", "Sat 06:00", "Sun 06:00"]
  expect watch.works.posts.sum(ticks_full_on_duty) == 0
  expect watch.trust() == 48 and played(week).trust() == 22
}

test "a reload at any time changes none of the porter's week" {
  set_time_limit(120s)
  var watch = played(arrival, all_left_to_porter())
  while watch.works.now < week {
    watch.tick()
    expect replay(watch.diary()) == watch
  }
}

test "a meal needs four hours of rest, which may run across shifts and midnight" {
  leave_otto = Order.leave_to_porter(otto, true)
  expect first_meal(otto, tue(8, 10), [leave_otto]) == "Wed 06:00"
  expect first_meal(otto, tue(8, 10), [leave_otto, :rest(otto, :afternoon, true)]) == "Tue 08:10"

  leave_gus = Order.leave_to_porter(gus, true)
  expect first_meal(gus, tue(23, 0), [leave_gus]) == "Wed 18:00"
  expect first_meal(gus, tue(23, 0), [leave_gus, :rest(gus, :night, true)]) == "Tue 23:00"
}

test "a clam that's taken back before the clock moves isn't fed" {
  watch =
    played(week, all_at(arrival, [:leave_to_porter(otto, true), :leave_to_porter(otto, false)]))
  expect meals_of(watch, otto).is_empty()
}

test "a clam that's put on duty after its meal is full on duty, and then goes unfed" {
  var watch = Watch(1)
  watch.obey(:leave_to_porter(otto, true))
  watch.tick()
  expect not is_left_with_no_rest(watch.works.posts[otto])
  watch.obey(:rest(otto, :morning, false))
  watch.run_until(week)

  post = watch.works.posts[otto]
  expect is_left_with_no_rest(post) and meals_of(watch, otto) == ["Tue 08:00"]
  expect post.trace[tue(8, 10)..tue(12, 0)].all(reading => reading.shell == :shut(:full))
  expect ticks_full_on_duty(post) == 23
}

test "a clam that the keeper has just fed isn't fed twice" {
  watch = played(week, all_at(arrival, [:leave_to_porter(otto, true), :feed(otto)]))
  expect meals_of(watch, otto)[..2] == ["Tue 08:00", "Wed 06:00"]
}

test "the rota still holds in the season's last hours" {
  rests_at_night = each(false, true)
  orders = [Order.leave_to_porter(gus, true), :rest(gus, :night, rests_at_night)]
  watch = played(calendar.season, all_at(calendar.season - 1, orders))
  expect meals_of(watch, gus).size == Int(rests_at_night)
}

test "All hands waits for a porter's meal to wear off, and then calls that clam up too" {
  var watch = played(arrival, all_left_to_porter())
  watch.tick()
  watch.obey(:all_hands)
  expect watch.works.is_resting(otto) and watch.works.is_resting(basil)

  // Basil's meal lasts until 09:20, and Otto's outlasts All hands, which ends at 10:10.
  watch.run_until(tue(12, 0))
  expect ticks_on_duty(watch, basil) == List.filled_by(5, i => tue(9, 20) + i)
  expect ticks_on_duty(watch, otto).is_empty() and watch.works.posts.sum(ticks_full_on_duty) == 0
}

// The ticks of the first Tuesday, from 08:00 until noon, that this clam spent on duty.
fn ticks_on_duty(watch: Watch, berth: Berth) -> List<Int> {
  List
    .filled_by(24, i => arrival + i)
    .filter(tick => not watch.works.posts[berth].trace[tick].is_resting)
}

test "All hands doesn't wait for the keeper's own meal, or once the keeper has changed the rota" {
  var watch = played(arrival, all_left_to_porter())
  watch.obey(:feed(basil))
  watch.tick()
  watch.obey(:all_hands)
  expect watch.works.is_resting(otto) and not watch.works.is_resting(basil)
  watch.obey(:feed(otto))
  watch.obey(:rest(basil, :night, true))
  expect watch.works.is_resting(otto)
  watch.obey(:rest(otto, :night, true))
  expect not watch.works.is_resting(otto)
}

test "the porter serves nothing during All hands, and needs four hours of rest after it" {
  leave_otto = Order.leave_to_porter(otto, true)
  expect first_meal(otto, arrival, [leave_otto, :all_hands]) == "Wed 06:00"
  expect first_meal(otto, wed(6, 0), [leave_otto, :all_hands]) == "Wed 08:00"
  expect first_meal(otto, arrival, [leave_otto, :all_hands, :stand_down]) == "Tue 08:00"
}

test "whenever All hands is pressed, no porter's meal is full on duty" (seed: u32, gaps: List<u8>) {
  var watch = played(arrival, all_left_to_porter(), seed: seed)
  for gap in gaps {
    for _ in 0..gap { watch.tick() }
    watch.obey(:all_hands)
  }

  for _ in 0..24 { watch.tick() }
  expect watch.works.posts.sum(ticks_full_on_duty) == 0
}

test "under any rota, nobody is full on duty, and all who rest are fed" (seed: u32, rests: u32) {
  var watch = played(arrival, all_left_to_porter(), seed: seed)
  for bit in 0..32 {
    watch.obey(:rest(bit / 4, Shift.all[bit % 4], (rests >> bit) % 2 == 1))
  }

  watch.run_until(week)
  for post in watch.works.posts {
    expect ticks_full_on_duty(post) == 0 and post.meals.is_empty() == is_left_with_no_rest(post)
  }
}
