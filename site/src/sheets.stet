// Which sheet, if any, is laid over the page.
import ./rules/calendar { Week }
import ./rules/report
import ./rules/river { Berth }
import ./rules/watch { Watch }

pub type SheetChoice = notebook(Berth) | report(Week) | help

pub var current: SheetChoice? = none

pub fn open(choice: SheetChoice) { @current = choice }

pub fn close() { @current = none }

// A game that has just come onto the page has nothing open but a report that's due.
pub fn reset_for(watch: Watch) { @current = report_due(watch) }

// The report on the week that has just ended, if one has.
pub fn report_due(watch: Watch) -> SheetChoice? {
  if watch.works.now % calendar.week == 0 { :report(report.weeks_done(watch) - 1) } else { none }
}
