// The backdrop of the scene: the sky, the road and the town.
import math { tau }
import ../rules/calendar { Tick, day, hour }
import ../rules/river { Rain }

table daylight(hour_of_day: Int) -> Literal {
  5..=6   => "dawn"
  7..=17  => "day"
  18..=20 => "dusk"
  else    => "night"
}

pub view Sky(now: Tick, rain: Rain) {
  <g class="sky-{daylight(now % day / hour)} rain-{rain.name}">
    <rect class="air" width="1200" height="130"/>
    <path
      class="stars"
      d="M60 18h0M190 40h0M270 14h0M380 34h0M470 12h0M560 42h0M650 20h0M760 36h0M850 12h0M980 24h0M1150 14h0"
    />
    <Orb turn={F64(now) / F64(day)}><circle class="sun" r="15"/></Orb>
    <Orb turn={F64(now) / F64(day) + 0.5}>
      <path class="moon" d="M3-12A12 12 0 1 0 12 4A10 10 0 0 1 3-12Z"/>
    </Orb>
    <path class="far-hills" d="M0 62Q70 22 170 58T360 62T600 66T860 58T1200 70V130H0Z"/>
    <path class="near-hills" d="M0 88Q120 58 260 84T540 82T820 86T1200 80V130H0Z"/>
    for x in [236, 262, 430, 648, 672, 700, 842] {
      <path class="fir" d="M{x} {60 + x % 13}l9 17h-5l9 15h-6l8 14h-30l8-14h-6l9-15h-5Z"/>
    }
    <g class="weather">
      <path
        class="drops"
        d="M30 34l-14 96M62 34l-14 96M94 34l-14 96M126 34l-14 96M158 34l-14 96M190 34l-14 96M222 34l-14 96"
      />
      <path
        class="cloud"
        d="M24 42a14 14 0 0 1 6-27a22 18 0 0 1 42-3a24 18 0 0 1 46 2a26 20 0 0 1 50-2a22 16 0 0 1 44 4a13 13 0 0 1 10 26Z"
      />
    </g>
  </g>
}

// The sun or the moon, which is at its lowest after a whole number of turns.
view Orb(turn: F64, children: view()) {
  live x = 600.0 - 520.0 * (turn * tau).sin()
  live y = 66.0 + 48.0 * (turn * tau).cos()

  <g class="gliding" style.translate="{@x}px {@y}px">children()</g>
}

// Each truck is over the flume in the tick that it shakes the clams, and off stage three ticks
// away.
pub view Road(trucks: [Tick], tick: Tick) {
  for truck in trucks if (tick - truck).abs() <= 3 {
    <g class="truck gliding" style.translate="{550 + (tick - truck) * 250}px 101px">
      <rect class="cargo" x="-44" y="-36" width="58" height="28" rx="3"/>
      <path class="cab" d="M16-8V-29H32L42-18V-8Z"/>
      <path class="glass" d="M21-25H30L36-18H21Z"/>
      <path class="wheels" d="M-31-6h0M-16-6h0M30-6h0"/>
    </g>
  }
  <rect class="road" y="101" width="1200" height="8"/>
  <path class="piers" d="M28 109V190M112 109V190"/>
}

pub view Town(now: Tick) {
  <g class="town-{daylight(now % day / hour)}">
    <House x={1012} height={30} wall="#efd9b4"/>
    <House x={1052} height={44} wall="#e7b69a"/>
    <House x={1092} height={34} wall="#f4ead2"/>
    <path class="legs" d="M1150 101L1155 50M1184 101L1179 50M1152 82L1181 62M1182 82L1153 62"/>
    <rect class="tank" x="1146" y="26" width="42" height="26" rx="5"/>
    <path class="roof" d="M1143 28L1167 13L1191 28Z"/>
  </g>
}

view House(x: Int, height: Int, wall: Literal) {
  <g transform="translate({x} {101 - height})">
    <rect class="wall" width="36" height={height} fill={wall}/>
    <path class="roof" d="M-3 1L18-15L39 1Z"/>
    <path class="window" d="M6 8h8v9h-8ZM22 8h8v9h-8Z"/>
  </g>
}

pub view Belfry(is_sounding: Bool) {
  <g transform="translate(948 0)" class.ringing={is_sounding}>
    <path class="frame" d="M-21 101V36M21 101V36M-21 84H21"/>
    <path class="roof" d="M-30 39L0 17L30 39Z"/>
    <g transform="translate(0 41)">
      <path
        class="bell"
        d="M0 0C-10 1-10 12-11 19L-15 26H-4A4 4 0 0 0 4 26H15L11 19C10 12 10 1 0 0Z"
      />
    </g>
    <path class="peal" d="M-32 46q-7 11 0 22M-42 40q-11 17 0 34M32 46q7 11 0 22M42 40q11 17 0 34"/>
  </g>
}
