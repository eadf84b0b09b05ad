// The weekly report. The last one also closes the season.
import widgets/tabs
import ../game
import ../rules/almanac
import ../rules/calendar { Week, day, week_count }
import ../rules/ledger { Entry, Trust }
import ../rules/report { Report }
import ../sheets
import ./roll_call { RollCall }
import ./sheet { Sheet }

table rank(trust: Trust) -> Str {
  100     => "Not one mistake. The town puts up a statue of a clam."
  80..=99 => "The town drinks your health, straight from the tap."
  55..=79 => "The town asks you to stay on for another season."
  25..=54 => "The town keeps the clams, and a few bottles in the cellar."
  else    => "The town orders a machine. The clams retire to a pond."
}

pub view ReportSheet(week: Week) {
  live done = report.weeks_done(game.watch)
  live weeks: List<Week> = List.filled_by(@done, i => i)
  live shown = report.of_week(game.watch, week)

  <Sheet title="Week {week + 1} report: {almanac.outlooks[week].title}">
    if @done > 1 {
      <tabs.Tabs
        id="weeks"
        aria-label="Weeks"
        items={@weeks}
        selected={week}
        on.select={sheets.open(:report(value))}
      >
        view label(item) { "Week {item + 1}" }
      </tabs.Tabs>
      <tabs.Panel id="weeks"><Findings shown={@shown}/></tabs.Panel>
    } else {
      <Findings shown={@shown}/>
    }
    if week + 1 == @done { <WhatNext next_week={@done}/> }
  </Sheet>
}

view Findings(shown: Report) {
  live earners = shown.records.count(record => record.verdict() == :earned)

  <div class="findings">
    <p id="summary">
      <b>"{@earners} of {shown.records.size} clams"</b>
      " earned their keep. The town's trust went from {shown.trust_before} to "
      <b>"{shown.trust_after}"</b> "."
    </p>
    <ol class="days">
      for weekday in 0..7 {
        <li>
          <span>{calendar.short_weekday(weekday * day)}</span>
          for i, entry in shown.entries if entry.at / day % 7 == weekday key i {
            <Incident entry={entry}/>
          }
        </li>
      }
    </ol>
    <RollCall records={shown.records}/>
  </div>
}

view Incident(entry: Entry) {
  match entry.news {
    :kept_out(surge) => <small class="good">"{surge.water.title} kept out"</small>
    :let_through(surge, _) => <small class="bad">"{surge.water.title} got in"</small>
    :false_alarm(_) => <small class="wrong">"False alarm"</small>
    :dry_taps => <small class="bad">"Dry taps"</small>
    :alarm(_) | :guess_marked(_, _, _) => {}
  }
}

view WhatNext(next_week: Int) {
  <div class="next">
    if next_week < week_count {
      outlook = almanac.outlooks[next_week]
      <p id="outlook"><b>"Week {next_week + 1}: {outlook.title}. "</b>{outlook.forecast}</p>
      <button class="primary" on.click={sheets.close()}>"Back to the clams"</button>
    } else {
      <p id="outlook"><b>"The season is over. "</b>{rank(game.watch.trust())}</p>
      <button class="primary" on.click={game.start_over()}>"Meet eight new clams"</button>
    }
  </div>
}
