// The ledger's news in words, with the newest first.
import ../game
import ../rules/calendar
import ../rules/colony { names }
import ../rules/ledger { Entry, News }
import ../rules/report
import ../sheets
import ./wording { named, signed }

fn describe(news: News) -> Text {
  match news {
    :alarm(raised_by) => "Alarm! {named(raised_by)} stayed shut."
    :false_alarm(_) => "That alarm was false. The gate turned away no bad water."
    :kept_out(surge) =>
      "A {surge.water.title.lower_ascii()} went by, and not a drop reached the town."
    :let_through(surge, ticks) =>
      "A {surge.water.title.lower_ascii()} ran from the town's taps for {calendar.duration(ticks)}."
    :dry_taps => "The gate has been shut so long that the taps are dry."
    :guess_marked(berth, quirk, true) => "The biologist confirms {quirk.title} for {names[berth]}."
    :guess_marked(berth, quirk, false) =>
      "The biologist rules out {quirk.title} for {names[berth]}."
  }
}

pub view Logbook() {
  live weeks_done = report.weeks_done(game.watch)

  <section class="panel" aria-labelledby="log-title">
    <header>
      <h2 id="log-title">"Logbook"</h2>
      if @weeks_done > 0 {
        <button class="link" on.click={sheets.open(:report(@weeks_done - 1))}>"Reports"</button>
      }
    </header>
    <div class="pages" role="log" tabindex="0" aria-labelledby="log-title">
      for i, entry in reverse game.watch.ledger.entries key i { <Line entry={entry}/> }
      <Handover/>
    </div>
  </section>
}

view Line(entry: Entry) {
  live change = entry.news.trust_change()

  <p class="entry">
    <time>"{calendar.short_weekday(entry.at)} {calendar.time_of_day(entry.at)}"</time>
    <span>{describe(entry.news)}</span>
    if @change != 0 { <b class.loss={@change < 0}>{signed(@change)}</b> }
  </p>
}

view Handover() {
  <div class="handover">
    <p>
      "Clams shut for bad water, which is how they guard the town. But they also shut when they're full, startled or sleepy."
    </p>
    <p>
      "Find each one's nap on the chart, and rest it then. Feed the hungry, a few at a time, or leave meals to the porter, who also calls you when you're needed. Now press Play."
    </p>
    <p class="signature">
      <button class="link" on.click={sheets.open(:help)}>"Full instructions"</button>
      <span>"— the last keeper"</span>
    </p>
  </div>
}
