import widgets/dialog
import widgets/tooltips
import ./bell { Bell, BrowserBell }
import ./clock
import ./commands
import ./game
import ./sheets
import ./timekeeper
import ./views/alarm_panel { AlarmPanel }
import ./views/help_sheet { HelpSheet }
import ./views/logbook { Logbook }
import ./views/notebook_sheet { NotebookSheet }
import ./views/recorder { Recorder }
import ./views/report_sheet { ReportSheet }
import ./views/scene { Scene }
import ./views/top_bar { TopBar }

with Bell = BrowserBell {}

// No button or key, wherever it is, starts a new season over this one until the keeper says yes.
claim before game.start_season() { dialog.confirm returned true }

view Page() {
  <div
    class="light watch pace-{clock.pace.name}"
    class.running={timekeeper.is_ticking}
    on.keydown={commands.press(event)}
  >
    <TopBar/>
    <Scene/>
    <main class="desk">
      <Recorder/>
      <div class="side-panels">
        <AlarmPanel/>
        <Logbook/>
      </div>
    </main>
    if sheets.current is some(sheet) {
      match sheet {
        :notebook(berth) => <NotebookSheet berth={berth}/>
        :report(week) => <ReportSheet week={week}/>
        :help => <HelpSheet/>
      }
    }
    <dialog.ConfirmDialog/>
    <tooltips.Tooltips/>
  </div>
}
