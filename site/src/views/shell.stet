// A clam, seen from the side. It's about 64 units wide, and its hinge is downstream.
import ../rules/clam { Shell }
import ../rules/river { Berth }

fn lid_angle(shell: Shell) -> Int {
  match shell {
    :open(gape) => 10 + gape / 4
    :shut(_) => 0
  }
}

// A clam by itself, in a picture that's just large enough. The caller's style sheet sizes it.
pub view ClamPicture(berth: Berth, shell: Shell, is_tired: Bool, ...svg) {
  <svg viewBox="-36 -46 74 68" aria-hidden="true" ...>
    <ClamFigure berth={berth} shell={shell} is_tired={is_tired}/>
  </svg>
}

pub view ClamFigure(berth: Berth, shell: Shell, is_tired: Bool) {
  <g class="clam tint-{berth}" class.shut={shell is :shut(_)}>
    <ellipse class="flesh" cx="1" cy="-3" rx="26" ry="12"/>
    <Eye x={-15} is_tired={is_tired}/>
    <Eye x={-4} is_tired={is_tired}/>
    <path class="valve lower" d="M-32 0C-30 13-12 19 4 18C20 17 30 10 32 0Z"/>
    <path class="ridge" d="M-20 1C-16 11 14 15 27 5M-6 1C-2 8 16 9 26 2"/>
    <g transform="translate(29 0)">
      <g class="lid" style.rotate="{lid_angle(shell)}deg">
        <path class="valve" d="M-61 0C-60-17-40-26-21-24C-7-23 2-12 3 0Z"/>
        <path
          class="ridge"
          d="M-50-1C-47-17-18-23-4-11M-38-1C-35-13-14-16-3-7M-26-1C-23-8-11-9-3-3"
        />
        <path class="shine" d="M-50-13C-45-18-38-20-32-21"/>
      </g>
    </g>
  </g>
}

view Eye(x: Int, is_tired: Bool) {
  <g transform="translate({x} -8)">
    <circle class="eye" r="4.6"/>
    <circle class="pupil" cx="-1.2" cy="0.4" r="2.3"/>
    if is_tired { <path class="eyelid" d="M-5 0.4A5 5 0 0 1 5 0.4Z"/> }
  </g>
}
