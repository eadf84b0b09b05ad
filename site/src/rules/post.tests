import ./moments { mon }

fn fussy_post() -> Post {
  Post { clam: Clam(:fussy, 72, 500), rota: [true, false, false, false] }
}

fn calm(tick: Tick) -> Conditions {
  muster = Muster { shift: calendar.shift_at(tick) }
  Conditions { tick, muster, flume_water: :clear, is_shaking: false }
}

test "the river reaches a clam only while it's on duty" {
  var post = fussy_post()
  post.live(Conditions { ..calm(mon(5, 50)), flume_water: :muddy })
  expect post.trace[0].is_resting and post.shut_for() == 0
  post.live(Conditions { ..calm(mon(6, 0)), flume_water: :muddy })
  expect post.trace[1] == Reading { shell: :shut(:water), is_resting: false }
  expect post.shut_for() == 1
}

test "a truck startles a resting clam too" {
  var post = fussy_post()
  post.live(Conditions { ..calm(mon(0, 0)), is_shaking: true })
  expect post.trace == [Reading { shell: :shut(:startled), is_resting: true }]
}

test "only a meal that's eaten is marked" {
  var post = fussy_post()
  post.feed(3, :keeper)
  post.feed(4, :keeper)
  expect post.meals == [3]
}
