import ./game
import ./views/alarm_panel { AlarmPanel }
import ./views/logbook { Logbook }
import ./views/recorder { Recorder }
import ./views/scene { Scene }
import ./views/top_bar { TopBar }

view Page() {
  <div class="light watch pace-{game.pace.name}" class.running={game.is_running}>
    <TopBar/>
    <Scene/>
    <main class="desk">
      <Recorder/>
      <div class="side-panels">
        <AlarmPanel/>
        <Logbook/>
      </div>
    </main>
  </div>
}
