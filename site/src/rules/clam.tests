// This clam's nap begins at noon on the first day, and it's awake all morning.
const noon = 72

fn clam_with(quirk: Quirk) -> Clam { Clam(quirk, noon, 600) }

fn calm(tick: Tick) -> Surroundings {
  Surroundings { tick, water: :clear, is_shaking: false, is_resting: false }
}

// Draws a clam's shell from tick 0 on, with "." for open, and a reason's initial for shut.
fn trace(start: Clam, ticks: Tick, around: fn(Tick) -> Surroundings) -> Text {
  var clam = start, line = ""
  for tick in 0..ticks {
    (next, shell) = clam.live(around(tick))
    clam = next
    line.add(match shell {
      :open(_) => "."
      :shut(:water) => "W"
      :shut(:startled) => "T"
      :shut(:full) => "F"
      :shut(:sleepy) => "Z"
    })
  }

  line
}

fn in_water(clam: Clam, water: Water) -> Text {
  trace(clam, 10, tick => Surroundings {
    ..calm(tick),
    water: if tick < 9 { water } else { :clear },
  })
}

fn reaction(quirk: Quirk, water: Water) -> Text { in_water(clam_with(quirk), water) }

test reaction {
  :jumpy, :clear     => ".........."
  :jumpy, :cloudy    => ".........."
  :jumpy, :muddy     => ".WWWWWWWW."
  :jumpy, :tainted   => "..WWWWWWW."
  :fussy, :cloudy    => "WWWWWWWWW."
  :wakeful, :cloudy  => ".........."
  :wakeful, :tainted => "WWWWWWWWW."
  :stoic, :muddy     => ".....WWWW."
  :stoic, :tainted   => ".....WWWW."
  :mudlark, :muddy   => ".........."
  :mudlark, :tainted => "..WWWWWWW."
}

test "a hungry clam is an hour late to notice a flood" {
  expect in_water(Clam(:jumpy, noon, 199), :muddy) == ".......WW."
}

test "a hungry stoic is an hour later still" {
  flood = trace(Clam(:stoic, noon, 199), 13, tick => Surroundings { ..calm(tick), water: :muddy })
  expect flood == "...........WW"
}

test "a clam that grows hungry after it has shut for a flood stays shut" {
  expect in_water(Clam(:jumpy, noon, 204), :muddy) == ".WWWWWWWW."
}

fn after_a_truck(quirk: Quirk) -> Text {
  trace(clam_with(quirk), 14, tick => Surroundings { ..calm(tick), is_shaking: tick == 1 })
}

test after_a_truck {
  :fussy => ".TT..........."
  :jumpy => ".TTTTTTTTTTTT."
  :stoic => ".............."
}

test "a meal shuts a clam for 80 minutes, and a glutton for four hours" {
  expect trace(clam_with(:fussy).fed(), 10, calm) == "FFFFFFFF.."
  expect trace(clam_with(:glutton).fed(), 26, calm) == "F".repeat(24) + ".."
}

test "a clam that has just eaten leaves a second meal" {
  (digesting, _) = clam_with(:fussy).fed().live(calm(0))
  expect digesting.food == 998 and digesting.fed() == digesting
}

test "a day has one nap, whose length depends on the quirk" {
  expect trace(clam_with(:fussy), day, calm) == ".".repeat(72) + "Z".repeat(12) + ".".repeat(60)
  expect trace(clam_with(:sleepyhead), day, calm)
    == ".".repeat(72) + "Z".repeat(30) + ".".repeat(42)
  expect trace(clam_with(:wakeful), day, calm) == ".".repeat(day)
}

fn tires_with_rest(quirk: Quirk, shifts_a_day: Int) -> Bool {
  var clam = clam_with(quirk)
  for tick in 0..calendar.season {
    is_resting = Int(calendar.shift_at(tick)) < shifts_a_day
    clam = clam.live(Surroundings { ..calm(tick), is_resting }).0
    if clam.is_tired() { return true }
  }

  false
}

test tires_with_rest {
  :jumpy, 0    => true
  :jumpy, 1    => false
  :delicate, 1 => true
  :delicate, 2 => false
}

test "a tired clam nods off, even one that never naps" {
  tired = Clam { ..clam_with(:wakeful), energy: 100 }
  expect trace(tired, 18, calm) == "ZZZZZZZZZZZZ......"
}

// Whether a clam with this much food and energy is hungry, is tired and would take a meal.
fn needs_at(level: Level) -> (Bool, Bool, Bool) {
  clam = Clam { ..clam_with(:jumpy), food: level, energy: level }
  (clam.is_hungry(), clam.is_tired(), clam.fed() != clam)
}

test needs_at {
  199 => (true, true, true)
  200 => (false, false, true)
  699 => (false, false, true)
  700 => (false, false, false)
}
