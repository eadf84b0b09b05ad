const flooded = River { surges: [Surge { water: :muddy, from: 10, to: 13 }] }

test "a flood reaches each place a tick after the one before" {
  expect flooded.water_at(0, 9) == :clear and flooded.water_at(0, 10) == :muddy
  expect flooded.water_at(0, 12) == :muddy and flooded.water_at(0, 13) == :clear
  expect flooded.water_at(7, 16) == :clear and flooded.water_at(7, 17) == :muddy
}

test "a flood is gone once its tail has passed the gate" {
  expect flooded.surges[0].gone_at() == 25
  expect flooded.water_at(gate_place, 24) == :muddy and flooded.water_at(gate_place, 25) == :clear
}

test "a downpour comes two hours before a flood" {
  river = River { surges: [Surge { water: :muddy, from: 20, to: 40 }] }
  expect river.rain_at(7) == :dry and river.rain_at(8) == :downpour and river.rain_at(28) == :dry
}
