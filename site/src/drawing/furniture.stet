// What stands along the back wall of the gym.
import ../rules/gear { Gear, Gym }

// Where each thing's base goes, in the gym's picture.
table spot(gear: Gear) -> Str {
  :rack    => "translate(100 288)"
  :bumpers => "translate(235 290)"
  :laptop  => "translate(935 150)"
  :sensor  => "translate(250 160)"
  :blocks  => "translate(800 290)"
  :ice_tub => "translate(975 292)"
  else     => "translate(1115 288)"
}

pub view Equipment(gym: Gym) {
  for gear in gym.owned if gear.extra_room == 0 {
    <g class="owned" transform={spot(gear)}><GearPicture gear={gear}/></g>
  }
}

// Each is drawn standing on the origin.
pub view GearPicture(gear: Gear) {
  match gear {
    :rack => {
      <path
        d="M -45 -3 V -180 H 45 V -3 M -62 -3 h 34 M 28 -3 h 34 M -45 -70 h 90"
        fill="none"
        stroke="#30363b"
        stroke-width="8"
      />
      <path d="M -80 -132 h 160" stroke="#dfe3e6" stroke-width="4"/>
      <path d="M -66 -152 v 40 M 66 -152 v 40" stroke="#2f6fc4" stroke-width="10"/>
    }
    :bumpers => {
      <path d="M 0 0 V -100 M -30 -3 h 60" stroke="#30363b" stroke-width="7"/>
      <g stroke-width="17" fill="#dfe3e6">
        <circle cx="-22" cy="-32" r="14" stroke="#d63c30"/>
        <circle cx="22" cy="-32" r="14" stroke="#2f6fc4"/>
        <circle cx="-22" cy="-80" r="14" stroke="#f0b92f"/>
        <circle cx="22" cy="-80" r="14" stroke="#35965c"/>
      </g>
    }
    :laptop => {
      <path d="M -48 -3 h 96" stroke="#7a5636" stroke-width="7"/>
      <path d="M -30 -56 h 60 v 42 l 9 7 h -78 l 9 -7 z" fill="#30363b"/>
      <rect x="-25" y="-51" width="50" height="33" fill="#d7ecdf"/>
      <path
        d="M -21 -30 l 10 7 l 10 -11 l 8 5 l 14 -17"
        fill="none"
        stroke="#d63c30"
        stroke-width="3"
      />
    }
    :sensor => {
      <rect x="-38" y="-46" width="76" height="42" rx="6" fill="#211c18"/>
      <path
        d="M -28 -22 h 12 l 7 -15 l 10 24 l 8 -17 l 5 8 h 14"
        fill="none"
        stroke="#6fe39b"
        stroke-width="3"
      />
    }
    :blocks => {
      <path
        d="M -62 0 v -62 h 50 v 62 z M 12 0 v -62 h 50 v 62 z"
        fill="#c99b5f"
        stroke="#7a5636"
        stroke-width="3"
      />
      <path
        d="M -62 -22 h 50 m 24 0 h 50 M -62 -42 h 50 m 24 0 h 50"
        stroke="#7a5636"
        stroke-width="3"
      />
      <path d="M -64 -64 h 54 m 20 0 h 54" stroke="#211c18" stroke-width="7"/>
    }
    :ice_tub => {
      <path d="M -28 -58 l 8 -14 l 15 8 l 10 -10 l 12 9 l 12 -4 l 4 11 z" fill="#e9f7fc"/>
      <path d="M -48 -58 h 96 l -9 58 h -78 z" fill="#7fa9c2"/>
      <path d="M -50 -58 h 100 M -43 -22 h 86" stroke="#4f7892" stroke-width="6"/>
    }
    :sauna => {
      <rect x="-66" y="-176" width="132" height="176" rx="4" fill="#c98a4b"/>
      <path d="M -44 -176 V 0 M 44 -176 V 0 M -70 -174 h 140" stroke="#94602f" stroke-width="5"/>
      <rect x="-28" y="-150" width="56" height="150" fill="#7a4a24"/>
      <rect x="-17" y="-136" width="34" height="52" rx="4" fill="#ffb65c"/>
    }
    :arch => {
      <rect x="-80" y="-120" width="160" height="120" fill="#8a4c37"/>
      <path
        d="M -58 0 v -42 a 58 56 0 0 1 116 0 v 42 z"
        fill="#f8e7b4"
        stroke="#c58a66"
        stroke-width="9"
      />
      <path d="M -88 -122 h 176" stroke="#30363b" stroke-width="9"/>
    }
    :hall => {
      <path d="M -85 0 v -90 l 85 -45 l 85 45 v 90 z" fill="#dccda9"/>
      <path d="M -94 -86 l 94 -50 l 94 50" fill="none" stroke="#35604b" stroke-width="11"/>
      <path d="M -18 0 v -50 a 18 18 0 0 1 36 0 v 50 z" fill="#d63c30"/>
      <path d="M -64 -28 v -40 h 26 v 40 z M 38 -28 v -40 h 26 v 40 z" fill="#8fc2d6"/>
    }
  }
}

// A cup for each win, for as long as there's room on the shelves.
pub view Trophies(wins: Int) {
  <path d="M 30 72 h 210 M 960 72 h 210" stroke="#7a5636" stroke-width="7"/>
  for i in 0..min(wins, 14) {
    <path
      class="trophy"
      transform="translate({48 + i / 7 * 930 + i % 7 * 29} 68)"
      d="M -8 0 v -4 l 6 -2 v -7 q -9 -3 -9 -19 h 22 q 0 16 -9 19 v 7 l 6 2 v 4 z"
      fill="#f0b92f"
      stroke="#a87a12"
    />
  }
}
