// The competition hall.
import ../rules/card { Kilos }
import ../rules/people { Person }
import ./figure { Figure }
import ./pose { Pose, cheering }

// `verdict` is whether the lift was good, once the referees have decided.
pub view Platform(title: Str, person: Person, pose: Pose, kilos: Kilos, verdict: Bool?) {
  <svg
    viewBox="0 0 720 400"
    role="img"
    aria-label="{person.full_name()} on the platform, with {kilos} kg"
  >
    <Hall title={title}/>
    <path d="M 150 326 H 570 L 610 364 H 110 z" fill="#16120f"/>
    <path d="M 268 326 H 452 L 468 364 H 252 z" fill="#d2a467"/>
    <g transform="translate(360 346) scale(1.36)">
      <Figure person={person} pose={pose} kilos={kilos}/>
    </g>
    <rect x="26" y="92" width="118" height="58" rx="7" fill="#0d0b0a"/>
    <text class="loaded" x="85" y="134">{kilos}<tspan>" kg"</tspan></text>
    <rect x="576" y="92" width="118" height="58" rx="7" fill="#0d0b0a"/>
    for referee in 0..3 {
      <circle
        class="light"
        class.white={verdict == true}
        class.red={verdict == false}
        cx={601 + referee * 34}
        cy="121"
        r="13"
      />
    }
    <Crowd is_cheering={verdict == true}/>
  </svg>
}

// From the first place to the third: where each step is, and how high.
const steps = [(360, 74), (210, 50), (510, 32)]

pub view Podium(title: Str, winners: List<Person>) {
  <svg
    viewBox="0 0 720 400"
    role="img"
    aria-label="The podium: {winners.map(it => it.full_name()).join(", ")}"
  >
    <Hall title={title}/>
    for at, (x, height) in steps key at {
      <rect x={x - 73} y={362 - height} width="146" height={height} rx="3" class="step"/>
      <text class="place" x={x} y={388 - height}>{at + 1}</text>
      if winners.get(at) is some(person) {
        <g transform="translate({x} {362 - height}) scale(1.12)">
          <Figure person={person} pose={cheering}/>
        </g>
      }
    }
    <Crowd is_cheering={true}/>
  </svg>
}

view Hall(title: Str) {
  <defs>
    <radialGradient id="spotlight" cx="50%" cy="58%" r="55%">
      <stop offset="0" stop-color="#ffe9b8" stop-opacity="0.42"/>
      <stop offset="1" stop-color="#ffe9b8" stop-opacity="0"/>
    </radialGradient>
  </defs>
  <rect width="720" height="400" fill="#14263f"/>
  for x in 0..720 by 48 { <rect x={x} width="22" height="310" fill="#1a3050"/> }
  <rect y="310" width="720" height="90" fill="#3b2f28"/>
  <rect width="720" height="400" fill="url(#spotlight)"/>
  <path d="M 170 0 h 380 l -10 22 l 10 22 h -380 l 10 -22 z" fill="#c8372d"/>
  <text class="banner" x="360" y="31">{title}</text>
}

view Crowd(is_cheering: Bool) {
  <g class="crowd" class.cheering={is_cheering}>
    for seat in 0..17 {
      <path d="M {seat * 44 - 14} 420 q 0 -22 14 -{24 + seat * 7 % 9} a 12 13 0 1 1 16 0 q 14 2 14 {24 + seat * 7 % 9} z"/>
    }
  </g>
}
