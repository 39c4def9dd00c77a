import ./gear { Gear }

test "equipment adds to a session's work and to the night's care, but not to its strain" {
  expect dose(:trained(:heavy), Gym {}) == Dose { work: 100, strain: 120 }

  gym = Gym { owned: [:rack, :bumpers, :ice_tub] }
  expect dose(:trained(:solid), gym) == Dose { work: 88, strain: 60, care: 2 }
  expect dose(:trained(:massage), gym) == Dose { care: 17 }
}

test "a meet and a journey build nothing, and only the meet is all out" {
  expect dose(:competed, Gym { owned: [:rack] }) == Dose { strain: 230, is_all_out: true }
  expect dose(:trained(:rest), Gym {}, journey: 80) == Dose { strain: 80 }
}

test "each new home has room for one more" {
  expect Gym {}.room() == 4
  expect Gym { owned: [:arch] }.room() == 5
  expect Gym { owned: Gear.all }.room() == 6
}

test "each piece of equipment does what the shop says, and no more" {
  gear = each(Gear.all)
  (bare, equipped) = (dose(:trained(:heavy), Gym {}), dose(:trained(:heavy), Gym { owned: [gear] }))
  (work, care) = (equipped.work - bare.work, equipped.care - bare.care)
  expect if work == 0 {
    not gear.effect.contains("build")
  } else {
    gear.effect.contains("build {work}% more")
  }

  expect if care == 0 {
    not gear.effect.contains("tiredness")
  } else {
    gear.effect.starts_with("{care}% more tiredness")
  }

  expect Gym { owned: [gear] }.room() == (if gear.effect.contains("room for") { 5 } else { 4 })
}
