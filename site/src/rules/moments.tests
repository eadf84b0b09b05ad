// Ticks by the day and time that the page's clock shows, so that tue(16, 50) is the first Tuesday
// at 16:50. Weeks are counted from 1.
import ./calendar { Tick }

fn tick_at(week: Int, weekday: Int, hours: Int, minutes: Int) -> Tick {
  (((week - 1) * 7 + weekday) * 24 + hours) * 6 + minutes / 10
}

pub fn mon(hours: Int, minutes: Int, week: Int = 1) -> Tick { tick_at(week, 0, hours, minutes) }

pub fn tue(hours: Int, minutes: Int, week: Int = 1) -> Tick { tick_at(week, 1, hours, minutes) }

pub fn wed(hours: Int, minutes: Int, week: Int = 1) -> Tick { tick_at(week, 2, hours, minutes) }

pub fn thu(hours: Int, minutes: Int, week: Int = 1) -> Tick { tick_at(week, 3, hours, minutes) }

pub fn fri(hours: Int, minutes: Int, week: Int = 1) -> Tick { tick_at(week, 4, hours, minutes) }

pub fn sat(hours: Int, minutes: Int, week: Int = 1) -> Tick { tick_at(week, 5, hours, minutes) }

pub fn sun(hours: Int, minutes: Int, week: Int = 1) -> Tick { tick_at(week, 6, hours, minutes) }

// A tick as the logbook dates it.
pub fn dated(tick: Tick) -> Text {
  "{calendar.short_weekday(tick)} {calendar.time_of_day(tick)}"
}

expect tue(8, 0) == calendar.arrival and dated(sun(23, 50, week: 4)) == "Sun 23:50"

// What happens in the season of seed 1, if the keeper gives no orders.
pub const nell_tires = tue(9, 40)
pub const first_flood = tue(15, 20)  // It reaches Mabel, in the first berth.
pub const mud_in_flume = tue(16, 0)  // It's among the clams, and the alarm is still quiet.
pub const first_alarm = tue(16, 50)  // It goes on sounding for over two hours.
pub const first_spill = thu(3, 40)
pub const spill_reported = thu(7, 30)  // The logbook learns that it got into the taps.
