// A cutaway of the waterworks. The river comes in on the left, and the town is on the right.
import ../game
import ../rules/colony { names }
import ../rules/river { Berth, Water, berth_count, gate_place }
import ./scenery { Belfry, Road, Sky, Town }
import ./shell { ClamFigure }

const berth_width = 92
const flume_left = 180
const flume_right = flume_left + berth_count * berth_width
const gate_x = 1060

// The scene shows the tick that has just passed.
live tick = game.works.now - 1

// The middle of a place. Past the flume, the pipe is narrow and the places are closer together.
fn place_x(place: Int) -> Int {
  if place < berth_count { return flume_left + place * berth_width + berth_width / 2 }
  gate_x - (gate_place - place) * 30
}

fn looks_of(water: Water) -> Water {
  if water == :tainted { :clear } else { water }
}

pub view Scene() {
  // Only a phone shows what's below 290, where its larger names need the room.
  <svg
    viewBox="0 0 1200 330"
    preserveAspectRatio="xMidYMin slice"
    role="img"
    aria-label="The waterworks"
  >
    <Sky now={game.works.now} rain={game.works.river.rain_at(@tick)}/>
    <Town now={game.works.now}/>
    <Belfry is_sounding={game.works.is_sounding()}/>
    <Ground/>
    <Road trucks={game.works.river.trucks} tick={@tick}/>
    <Waterway/>
    <Gate is_shut={game.works.is_gate_shut()}/>
    <g class.shaking={game.works.river.trucks.has(@tick)}>
      for berth in 0..berth_count { <Station berth={berth}/> }
    </g>
  </svg>
}

view Ground() {
  <defs>
    <pattern id="bricks" width="36" height="20" patternUnits="userSpaceOnUse">
      <rect class="brick" width="36" height="20"/>
      <path class="mortar" d="M0 0.5H36M0 10.5H36M9 0V10M27 10V20"/>
    </pattern>
  </defs>
  <rect class="gorge" y="109" width="150" height="60"/>
  <path class="earth" d="M146 109H1200V330H0V268Q100 284 146 262Z"/>
  <rect
    class="vault"
    x={flume_left - 12}
    y="117"
    width={flume_right - flume_left + 24}
    height="220"
    rx="10"
    fill="url(#bricks)"
  />
}

view Waterway() {
  live river = game.works.river

  // One gradient colors all the water, with a stop at each place.
  <defs>
    <linearGradient id="water" gradientUnits="userSpaceOnUse" x1="0" x2="1200">
      <stop class="water-{looks_of(@river.water_at(0, game.works.now)).name}" offset="0.11"/>
      for place in 0..=gate_place {
        // The gate is drawn as it's set for the coming tick, so it has that tick's water too.
        when = if place == gate_place { game.works.now } else { @tick }
        <stop
          class="place water-{looks_of(@river.water_at(place, when)).name}"
          offset={F64(place_x(place)) / 1200.0}
        />
      }
    </linearGradient>
  </defs>
  <path class="pipe" d="M146 238H{flume_left}M{flume_right} 238H{gate_x}"/>
  <path class="river" fill="url(#water)" d="M0 150q18-6 36 0t37 0t36 0t37 0V262Q100 284 0 268Z"/>
  <rect
    class="flume"
    fill="url(#water)"
    x={flume_left}
    y="204"
    width={flume_right - flume_left}
    height="62"
    rx="5"
  />
  <path
    class="bore"
    stroke="url(#water)"
    d="M140 238H{flume_left + 4}M{flume_right - 4} 238H{gate_x}"
  />
  <path
    class="current"
    d="M0 238H{gate_x}M20 180H140M50 208H140M{flume_left + 10} 216H{flume_right}"
  />
  <rect class="signboard" x="41" y="247" width="57" height="18" rx="4"/>
  <text class="sign on-water" x="70" y="260">"RIVER"</text>
}

// The gate sends the water up to the town, or else down the drain.
view Gate(is_shut: Bool) {
  live to_town = "M{gate_x} 238H1145Q1167 238 1167 216V112"
  live to_drain = "M{gate_x} 238V330"
  live open_way = if is_shut { @to_drain } else { @to_town }

  <path class="pipe" d={@to_town + @to_drain}/>
  <path class="bore empty-bore" d={@to_town + @to_drain}/>
  <path class="bore" id="outflow" stroke="url(#water)" d={@open_way}/>
  <path class="current" d={@open_way}/>
  <g class="gate" class.shut={is_shut} transform="translate({gate_x} 238)">
    <g class="wheel"><circle r="19"/><path d="M-19 0H19M0-19V19"/></g>
    <text class="sign" id="gate" y="-32">
      if is_shut { "GATE SHUT" } else { "GATE OPEN" }
    </text>
  </g>
  <text class="sign" x="1110" y="140">"TO TOWN"</text>
  <text class="sign" x="1106" y="280">"DRAIN"</text>
}

// A clam on duty sits in the flume, and a resting one is lifted to the dish above it.
view Station(berth: Berth) {
  live post = game.works.posts[berth]
  live is_resting = game.works.is_resting(berth)

  <g
    class="station"
    class.resting={@is_resting}
    class.counting={game.works.counts(berth)}
    transform="translate({place_x(berth)} 0)"
  >
    <path class="dish" d="M-40 158H40V178Q40 190 28 190H-28Q-40 190-40 178Z"/>
    <g class="hoist">
      <ClamFigure berth={berth} shell={@post.trace[@tick].shell} is_tired={@post.clam.is_tired()}/>
      if game.watch.notes[berth].known is not none and @post.trace[@tick].shell is :shut(why) {
        <g class="thought thought-{why.name}">
          <rect x="-30" y="-44" width="60" height="17" rx="8"/><text y="-31.5">{why.label}</text>
        </g>
      }
    </g>
    <circle class="lamp" cx="-27" cy="278" r="5"/>
    <text class="name" x="-16" y="283">{names[berth]}</text>
  </g>
}
