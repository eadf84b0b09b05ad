fn fussy_post() -> Post {
  Post { clam: Clam(:fussy, 72, 500), rota: [true, false, false, false] }
}

test "the river reaches a clam only while it's on duty" {
  var post = fussy_post()
  post.live(35, :muddy, false, false)
  expect post.trace[0].is_resting and post.shut_for() == 0
  post.live(36, :muddy, false, false)
  expect post.trace[1] == Reading { shell: :shut(:water), is_resting: false }
  expect post.shut_for() == 1
}

test "a truck startles a resting clam too" {
  var post = fussy_post()
  post.live(0, :clear, true, false)
  expect post.trace == [Reading { shell: :shut(:startled), is_resting: true }]
}

test "only a meal that's eaten is marked" {
  var post = fussy_post()
  post.feed(3)
  post.feed(4)
  expect post.meals == [3]
}
