// The report's table of the eight clams.
import fields
import extra/data_table
import ../game
import ../rules/calendar { hour }
import ../rules/colony { names }
import ../rules/report { Record, Verdict }
import ../rules/river { Berth }
import ./shell { ClamPicture }

pub data Row {
  berth: Berth,
  name: Text,
  hours: Int,
  warnings: Int,
  misses: Int,
  false_alarms: Int,
  verdict: Verdict,
}

pub Row is fields.Fields

fn row_for(record: Record) -> Row {
  Row {
    berth: record.berth,
    name: names[record.berth],
    hours: record.duty_ticks / hour,
    warnings: record.warnings,
    misses: record.misses,
    false_alarms: record.false_alarms,
    verdict: record.verdict(),
  }
}

pub view RollCall(records: [Record]) {
  live rows = records.map(row_for)
  live columns = [
    data_table.column("name", "Clam"),
    data_table.column("hours", "Hours on duty"),
    data_table.column("warnings", "Warnings"),
    data_table.column("misses", "Misses"),
    data_table.column("false_alarms", "False alarms"),
    data_table.column("verdict", "Verdict", cell_class: "card-top"),
  ]
  live table = data_table.table(@rows, row => row.name, @columns)

  <data_table.Table table={@table} label="The clams' records" class="roll-call">
    view cell(row, field) {
      match field {
        "name" => <Portrait row={row}/>
        "verdict" => <b class="verdict verdict-{row.verdict.name}">{row.verdict.label}</b>
        else => "{@table.cell_text(row, field)}"
      }
    }
  </data_table.Table>
  <p class="key">
    "A clam warns by shutting for the water, not for a nap or a meal, within an hour of bad water reaching its berth. "
    "It misses if it's on duty for all of that hour and doesn't. "
    "It earns its keep with more warnings than misses and false alarms together."
  </p>
}

// A clam's quirk is told once it has been guessed, or when the season is over.
view Portrait(row: Row) {
  live is_told = game.watch.notes[row.berth].known is not none or game.watch.is_over()

  <span class="portrait tint-{row.berth}">
    <ClamPicture
      class="picture"
      berth={row.berth}
      shell={if row.verdict == :earned { :open(100) } else { :shut(:sleepy) }}
      is_tired={false}
    />
    <b>{row.name}</b>
    if @is_told {
      <small>{game.works.posts[row.berth].clam.quirk.title}</small>
    }
  </span>
}
