test shift_at {
  0   => :night
  35  => :night
  36  => :morning
  72  => :afternoon
  143 => :evening
  144 => :night
}

test week_at {
  1007 => 0
  1008 => 1
  4032 => 3
}

test duration {
  0  => "0 min"
  5  => "50 min"
  6  => "1 h"
  14 => "2 h 20 min"
}

test "the keeper arrives on Tuesday morning" {
  expect weekday(arrival) == "Tuesday" and time_of_day(arrival) == "08:00"
}

test "a week ends on Sunday night" {
  expect short_weekday(1007) == "Sun" and time_of_day(1007) == "23:50"
  expect short_weekday(1008) == "Mon" and time_of_day(1008) == "00:00"
}
