// The notebook: a clam's last seven days, one above another, and the keeper's guess at its quirk.
import widgets/tabs
import ../game
import ../rules/calendar { Shift, Tick, day }
import ../rules/colony { names }
import ../rules/quirk { Quirk }
import ../rules/river { Berth, berth_count }
import ../sheets
import ./care { Rota }
import ./sheet { Sheet }
import ./strip { Legend, Strip }

const berths: List<Berth> = List.filled_by(berth_count, berth => berth)

// The start of each of the last seven days that has anything on it, oldest first.
fn recent_midnights(now: Tick) -> List<Tick> {
  today = (now - 1) / day
  first = max(today - 6, 0)
  List.filled_by(today - first + 1, i => (first + i) * day)
}

pub view NotebookSheet(berth: Berth) {
  <Sheet title="Notebook">
    <tabs.Tabs
      id="clams"
      aria-label="Clams"
      items={berths}
      selected={berth}
      on.select={sheets.open(:notebook(value))}
    >
      view label(item) { {names[item]} }
    </tabs.Tabs>
    <tabs.Panel id="clams">
      <div class="spread">
        <Days berth={berth}/>
        <Guess berth={berth} key={berth}/>
      </div>
    </tabs.Panel>
  </Sheet>
}

view Days(berth: Berth) {
  <div class="days">
    <h3>"{names[berth]}, day by day"</h3>
    <p class="hint">
      "A dip in the line is a shut shell. One that comes at the same time each day is a nap."
    </p>
    <div class="day hours">
      <div>
        for shift in Shift.all { <span>{shift.hours}</span> }
      </div>
    </div>
    for midnight in recent_midnights(game.works.now) {
      <div class="day">
        <span>{calendar.short_weekday(midnight)}</span>
        <Strip
          berth={berth}
          from={midnight}
          label="{names[berth]}'s trace on {calendar.weekday(midnight)}"
        />
      </div>
    }
    <div class="under">"Rota" <div><Rota berth={berth}/></div></div>
    <Legend has_alarm={false}/>
  </div>
}

view Guess(berth: Berth) {
  live note = game.watch.notes[berth]

  <div class="guess">
    <h3>"What is {names[berth]}'s quirk?"</h3>
    <p class="hint" id="marking" role="status">
      if @note.known is some(quirk) {
        "Confirmed: {quirk.title}. The chart now says why {names[berth]} shuts."
      } else if @note.guess is some(quirk) {
        "You've penciled in {quirk.title}. The biologist will mark it at midnight."
      } else {
        "Each quirk belongs to one clam. Get it right, and the chart will say why it shuts."
      }
    </p>
    for quirk in Quirk.all { <Choice berth={berth} quirk={quirk}/> }
  </div>
}

view Choice(berth: Berth, quirk: Quirk) {
  live note = game.watch.notes[berth]
  live owner = game.watch.notes.find_where(note => note.known == quirk)
  live is_guessed = @note.guess == quirk
  live is_ruled_out = @note.ruled_out.has(quirk)
  live is_settled = @note.known is not none or @owner is not none or @is_ruled_out

  <button
    class="plain choice"
    class.confirmed={@owner == berth}
    class.ruled-out={@is_ruled_out}
    aria-label={quirk.title}
    aria-describedby="habit-{quirk.name}"
    aria-pressed={@is_guessed or @owner == berth}
    disabled={@is_settled or game.watch.is_over()}
    on.click={game.give(:guess(berth, if @is_guessed { none } else { quirk }))}
  >
    <b>{quirk.title}</b>
    if @owner is some(owner) { <i>{names[owner]}</i> } else if @is_ruled_out { <i>"ruled out"</i> }
    <small id="habit-{quirk.name}">{quirk.habit}</small>
  </button>
}
