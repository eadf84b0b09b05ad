test "every quirk is dealt once" (seed: u32) {
  posts = deal(seed)
  for quirk in Quirk.all { expect posts.count(post => post.clam.quirk == quirk) == 1 }
}

test "a clam's naps stay in one shift all season" (seed: u32) {
  for post in deal(seed) {
    usual = calendar.shift_at(post.clam.bedtime)
    for tick in 0..calendar.season {
      if post.clam.is_napping(tick) { expect calendar.shift_at(tick) == usual }
    }
  }
}
