// Strips of chart paper, each 24 hours wide. What's on one is placed by its tick, and the paper
// slides under it to bring the day that starts at `from` into view.
import ../game
import ../rules/calendar { Tick, day, shift_length }
import ../rules/chart { Span }
import ../rules/clam { ShutReason }
import ../rules/river { Berth }

fn percent(ticks: Int) -> F64 { F64(ticks) * 100.0 / F64(day) }

// A little is drawn before `from` too, since the paper is still sliding past it.
fn drawn_from(from: Tick) -> Tick { max(from - 2, 0) }

fn drawn_to(from: Tick) -> Tick { min(from + day, game.works.now) }

fn within(ticks: [Tick], from: Tick) -> List<Tick> {
  ticks.filter(tick => drawn_from(from) <= tick < drawn_to(from))
}

fn shift_changes(from: Tick) -> List<Int> {
  List.filled_by(5, i => (from / shift_length + i) * shift_length)
}

view Paper(from: Tick, children: view(), ...svg) {
  <svg role="img" ...>
    <g class="paper" style.translate="{-percent(from)}% 0">children()</g>
  </svg>
}

view Band(from: Int, to: Int, ...rect) {
  <rect x="{percent(from)}%" width="{percent(to - from)}%" height="100%" .../>
}

view Upright(tick: Int, ...line) {<line x1="{percent(tick)}%" x2="{percent(tick)}%" y2="100%" .../>}

// A word that's written at this tick. Its style sheet hides it unless there's room for all of it.
// The paper can be a tick behind as it slides, so the right end has that much less.
view Word(from: Tick, tick: F64, children: view(), ...text) {
  live along = (tick - F64(from)) * 100.0 / F64(day)

  <text
    x="{tick * 100.0 / F64(day)}%"
    style.--room-left="{@along}cqw"
    style.--room-right="{percent(day - 1) - @along}cqw"
    ...
  >
    children()
  </text>
}

// One clam's trace.
pub view Strip(berth: Berth, from: Tick, label: Str) {
  live start = drawn_from(from)
  live end = drawn_to(from)

  <Paper from={from} class="strip tint-{berth}" aria-label={label}>
    for span in chart.rests(game.works, berth, @start, @end) key span.from {
      <Band class="rest" from={span.from} to={span.to}/>
    }
    for span in chart.waters(game.works, berth, @start, @end) key span.from {
      <Band class="water-{span.value.name}" from={span.from} to={span.to}/>
    }
    for tick in shift_changes(from) { <Upright class="ruling" tick={tick}/> }
    for tick in within(game.works.river.trucks, from) { <Upright class="tremor" tick={tick}/> }
    <svg class="stretched" viewBox="0 0 {day} 100" preserveAspectRatio="none">
      <polyline points={chart.pen_line(game.works, berth, @start, @end)}/>
    </svg>
    if game.watch.notes[berth].known is not none {
      for span in chart.closings(game.works, berth, @start, @end) key span.from {
        <Closing from={from} span={span}/>
      }
    }
    for tick in game.works.posts[berth].meals if @start <= tick <= @end {
      <circle class="meal" cx="{percent(tick)}%" cy="18%" r="4"/>
    }
  </Paper>
}

// Says why a clam was shut. A short closing has room for its color, but not for the word.
view Closing(from: Tick, span: Span<ShutReason>) {
  <g class="closing why-{span.value.name}">
    <rect x="{percent(span.from)}%" width="{percent(span.to - span.from)}%" y="91%" height="9%"/>
    if span.to - span.from >= 8 {
      <Word
        from={from}
        tick={F64(span.from + span.to + 1) / 2.0}
        y="70%"
        style.--letters={span.value.label.size}
      >
        {span.value.label}
      </Word>
    }
  </g>
}

// The hours, and what concerns every clam: the trucks and the alarm.
pub view Ruler(from: Tick) {
  <Paper from={from} class="ruler" aria-label="Hours, trucks and alarms">
    for span in chart.alarms(game.works, drawn_from(from), drawn_to(from)) key span.from {
      <Band class="alarm" from={span.from} to={span.to}/>
    }
    for tick in shift_changes(from) if tick <= calendar.season {
      <Word from={from} tick={F64(tick)} dx="3" y="12">
        if tick % day == 0 { {calendar.short_weekday(tick)} } else { {calendar.time_of_day(tick)} }
      </Word>
      <Upright class="ruling" tick={tick}/>
    }
    for tick in within(game.works.river.trucks, from) {
      <svg class="truck-mark" x="{percent(tick)}%" y="25">
        <path d="M-7-8H2V-6H5L7-3V0H-7Z"/>
        <circle cx="-4" cy="1" r="2"/>
        <circle cx="4" cy="1" r="2"/>
      </svg>
    }
  </Paper>
}

pub view Legend(has_alarm: Bool = true) {
  <ul class="legend" aria-label="Key to the chart">
    <li><i class="rest"></i>"Resting"</li>
    <li><i class="meal"></i>"Meal"</li>
    <li><i class="tremor"></i>"Truck"</li>
    <li><i class="water-cloudy"></i>"Cloudy, harmless"</li>
    <li><i class="water-muddy"></i>"Flood"</li>
    <li><i class="water-tainted"></i>"Spill, once tested"</li>
    if has_alarm { <li><i class="alarm"></i>"Alarm"</li> }
    <li class="reasons">
      "Why a known clam shut:"
      for reason in ShutReason.all {
        <span><i class="why-{reason.name}"></i>{reason.label}</span>
      }
    </li>
  </ul>
}
