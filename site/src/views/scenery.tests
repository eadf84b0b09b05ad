import test_tabs { css }
import ../playing { open_at }
import ../rules/moments { wed }

with test_tabs

test "the sky goes through night, dawn, day and dusk by the clock" {
  (now, light) = each(
    (wed(4, 50), "night"),
    (wed(5, 0), "dawn"),
    (wed(6, 50), "dawn"),
    (wed(7, 0), "day"),
    (wed(17, 50), "day"),
    (wed(18, 0), "dusk"),
    (wed(20, 50), "dusk"),
    (wed(21, 0), "night"),
  )
  expect open_at(now).count(css(".sky-{light}")) == 1
}

test "a shower comes ahead of Wednesday evening's cloudy water" {
  (now, rain) = each(
    (wed(17, 0), "dry"),
    (wed(17, 10), "shower"),
    (wed(20, 40), "shower"),
    (wed(20, 50), "dry"),
  )
  expect open_at(now).count(css(".rain-{rain}")) == 1
}
