import ./moments { tue }

test "each surge is gone before the next one, and within its own week" (seed: u32) {
  surges = plan(seed).surges
  for i in 1..surges.size { expect surges[i - 1].gone_at() <= surges[i].from }
  for surge in surges {
    expect surge.from / calendar.week == surge.gone_at() / calendar.week
  }
}

test "no bad water comes until the keeper has had some hours to settle in" (seed: u32) {
  for surge in plan(seed).surges {
    if surge.water.is_bad { expect surge.from >= calendar.arrival + 7 * hour }
  }
}

test "the keeper's first day has a flood, which comes between 15:00 and 20:00" (seed: u32) {
  expect plan(seed).surges
    .any(surge => surge.water == :muddy and tue(15, 0) <= surge.from <= tue(20, 0))
}

test "every season brings the same amount of trouble" (seed: u32) {
  river = plan(seed)
  expect river.surges.count(surge => surge.water == :muddy) == 9
  expect river.surges.count(surge => surge.water == :tainted) == 6
  expect river.trucks.size == 14 * 3 + 14 * 5
}

expect plan(1) == plan(1) and plan(1) != plan(2)
