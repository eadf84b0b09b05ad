// The bar along the top, with the clock, its controls and the town's trust.
import icons { Icon }
import ../bell
import ../commands
import ../clock { Pace }
import ../game
import ../rules/almanac
import ../rules/calendar
import ../sheets
import ./porter_calls { CallNotice }

pub view TopBar() {
  live now = game.works.now
  live week = calendar.week_at(@now)

  <header>
    <hgroup>
      <h1>"The Clam Watch"</h1>
      <p id="week">
        if game.watch.is_over() {
          "The season is over"
        } else {
          "Week {@week + 1} of {calendar.week_count}: {almanac.outlooks[@week].title}"
        }
      </p>
    </hgroup>
    <div class="times">
      <p id="clock">"{calendar.weekday(@now)} " <b>{calendar.time_of_day(@now)}</b></p>
      <p id="all-hands-end" role="status">
        if game.works.is_all_hands() {
          "All hands until {calendar.time_of_day(game.works.all_hands_until)}"
        }
      </p>
    </div>
    <Controls/>
    <div class="trust">
      <span>"Town's trust " <b id="trust">"{game.watch.trust()}"</b></span>
      <span class="bar"><span style.width="{game.watch.trust()}%"></span></span>
    </div>
    <Tools/>
    if game.is_save_lost {
      <p id="notice" class="notice alert warning" role="alert">
        "Your saved game couldn't be read, so this is a new season."
      </p>
    }
    <CallNotice class="notice alert warning"/>
  </header>
}

view Controls() {
  <div class="controls">
    <button class="play" disabled={game.watch.is_over()} on.click={commands.play_or_pause()}>
      if clock.is_running {
        <Icon name={icons.pause}/>"Pause"
      } else {
        <Icon name={icons.play}/>"Play"
      }
    </button>
    <button
      class="all-hands"
      class.called={game.works.is_all_hands()}
      disabled={game.watch.is_over()}
      on.click={game.call_or_stand_down()}
    >
      if game.works.is_all_hands() { "Stand down" } else { "All hands" }
    </button>
    <div class="paces" role="group" aria-label="Speed">
      for pace in Pace.all {
        <button aria-pressed={pace == clock.pace} on.click={clock.set_pace(pace)}>
          {pace.label}
        </button>
      }
    </div>
  </div>
}

view Tools() {
  live bell_label = if bell.is_muted { "Unmute the bell" } else { "Mute the bell" }

  <div class="tools">
    <button class="icon" aria-label={@bell_label} data-tip={@bell_label} on.click={bell.toggle()}>
      <Icon name={if bell.is_muted { icons.bell_off } else { icons.bell }}/>
    </button>
    <button
      class="icon"
      aria-label="How to play"
      data-tip="How to play"
      on.click={sheets.open(:help)}
    >
      <Icon name={icons.circle_question_mark}/>
    </button>
  </div>
}
