// The three places that a club can call home. Each fills a picture of 1,200 by 340.
import ../rules/gear { Gym }

type Home = garage | arch | hall

fn home_of(gym: Gym) -> Home {
  if gym.has(:hall) { :hall } else if gym.has(:arch) { :arch } else { :garage }
}

pub fn home_name(gym: Gym) -> Str {
  match home_of(gym) {
    :garage => "the garage"
    :arch => "the railway arch"
    :hall => "the drill hall"
  }
}

pub view Premises(gym: Gym) {
  <defs>
    <pattern id="bricks" width="64" height="44" patternUnits="userSpaceOnUse">
      <path
        d="M 0 1 H 64 M 0 23 H 64 M 16 1 v 22 M 48 23 v 22"
        stroke="rgb(0 0 0 / 0.09)"
        stroke-width="2"
      />
    </pattern>
  </defs>
  match home_of(gym) {
    :garage => <Garage/>
    :arch => <Arch/>
    :hall => <Hall/>
  }
  <rect y="272" width="1200" height="8" fill="rgb(0 0 0 / 0.18)"/>
}

view Garage() {
  <rect width="1200" height="280" fill="#b8b0a0"/>
  <rect width="1200" height="280" fill="url(#bricks)"/>
  <rect x="372" y="26" width="456" height="254" fill="#41504f"/>
  <rect x="384" y="38" width="432" height="242" fill="#6f8f8b"/>
  <path
    d="M 384 86 h 432 M 384 134 h 432 M 384 182 h 432 M 384 230 h 432"
    stroke="#587571"
    stroke-width="4"
  />
  for x in 404..800 by 102 {
    <rect x={x} y="48" width="86" height="28" rx="3" fill="#f8e7b4"/>
  }
  <rect y="280" width="1200" height="60" fill="#8b857b"/>
  <Lamp x={290}/>
  <Lamp x={910}/>
}

view Arch() {
  <rect width="1200" height="280" fill="#6d3b2c"/>
  <path
    d="M 20 280 V 170 C 60 -40 1140 -40 1180 170 V 280 z"
    fill="#c58a66"
    stroke="#8a4c37"
    stroke-width="26"
  />
  <rect width="1200" height="280" fill="url(#bricks)"/>
  <path d="M 490 140 a 110 95 0 0 1 220 0 z" fill="#f8e7b4" stroke="#3d322b" stroke-width="7"/>
  <path d="M 600 140 V 45 M 600 140 L 525 72 M 600 140 L 675 72" stroke="#3d322b" stroke-width="5"/>
  <rect y="280" width="1200" height="60" fill="#6f6a63"/>
  <Lamp x={380}/>
  <Lamp x={820}/>
}

view Hall() {
  <rect width="1200" height="280" fill="#eadfc6"/>
  <rect y="190" width="1200" height="90" fill="#35604b"/>
  for x in 400..800 by 160 {
    <path
      d="M {x} 170 V 78 a 40 40 0 0 1 80 0 V 170 z m 40 0 V 38 m -40 70 h 80"
      fill="#bfdde8"
      stroke="white"
      stroke-width="6"
    />
  }
  for x in 0..1200 by 40 {
    <path d="M {x + 4} 0 h 32 l -16 28 z" fill={if x % 80 == 0 { "#d63c30" } else { "#f0b92f" }}/>
  }
  <rect y="280" width="1200" height="60" fill="#a9763f"/>
}

view Lamp(x: Int) {
  <g transform="translate({x} 0)">
    <path d="M -22 46 h 44 L 170 340 H -170 z" fill="rgb(255 238 180 / 0.16)"/>
    <circle cy="47" r="9" fill="#fff3c4"/>
    <path d="M -1.5 0 v 26 q -22 4 -25 21 h 53 q -3 -17 -25 -21 v -26 z" fill="#2f4a40"/>
  </g>
}
