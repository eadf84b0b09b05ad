// Time at the waterworks. It passes in ticks of ten minutes, and tick 0 begins the first Monday.

import json { Json }

pub const tick_minutes = 10
pub const hour = 6
pub const day = 24 * hour
pub const week = 7 * day
pub const week_count = 4
pub const season = week_count * week

// The last keeper minds the first Monday, so that there's a day's trace to study on arrival.
pub const arrival = day + 8 * hour

pub type Tick = Int where 0 <= it <= season

// Weeks are counted from 0.
pub type Week = Int where 0 <= it < week_count

pub const shift_length = 6 * hour

pub table Shift | hours: Str {
  night         | "00–06"
  morning       | "06–12"
  afternoon     | "12–18"
  evening       | "18–24"
}

pub Shift is Json

pub fn shift_at(tick: Tick) -> Shift {
  // Each shift covers the hours that are on its label.
  spec hour_of_day = tick * tick_minutes / 60 % 24
  claim match result {
    :night => hour_of_day < 6
    :morning => 6 <= hour_of_day < 12
    :afternoon => 12 <= hour_of_day < 18
    :evening => 18 <= hour_of_day
  }

  Shift.all[tick % day / shift_length]
}

// The moment at which the season ends still belongs to its last week.
pub fn week_at(tick: Tick) -> Week { min(tick / week, week_count - 1) }

const weekdays: List<Text> = [
  "Monday", "Tuesday", "Wednesday", "Thursday", "Friday", "Saturday", "Sunday",
]

pub fn weekday(tick: Tick) -> Text { weekdays[tick % week / day] }

pub fn short_weekday(tick: Tick) -> Text { weekday(tick).first_bytes(3) }

pub fn time_of_day(tick: Tick) -> Text {
  "{(tick % day / hour).zero_pad(2)}:{(tick % hour * tick_minutes).zero_pad(2)}"
}

// Writes a number of ticks as a length of time, such as "1 h 20 min".
pub fn duration(ticks: Int) -> Text {
  (hours, minutes) = (ticks / hour, ticks % hour * tick_minutes)
  if hours == 0 { return "{minutes} min" }
  if minutes == 0 { "{hours} h" } else { "{hours} h {minutes} min" }
}
