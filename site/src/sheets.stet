// Which sheet, if any, is laid over the page.
import ./rules/calendar { Tick, Week }
import ./rules/river { Berth }

pub type SheetChoice = notebook(Berth) | report(Week) | help

pub var current: SheetChoice? = none

pub fn open(choice: SheetChoice) { @current = choice }

pub fn close() { @current = none }

// A game that has just come onto the page has nothing open but a report that's due.
pub fn reset_at(now: Tick) { @current = report_due(now) }

// The report on the week that has just ended, if one has.
pub fn report_due(now: Tick) -> SheetChoice? {
  if now % calendar.week == 0 { :report(now / calendar.week - 1) } else { none }
}
