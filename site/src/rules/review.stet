// A season, or a whole career, in a few figures.
import ./books { Placing }
import ./calendar { season_of }
import ./people { Person }

pub data Review {
  won: Int,
  meets: Int,
  wins: Int,
  // The club's best result at the Nationals, and the latest if several are as good.
  at_nationals: Placing?,
}

pub fn in_season(placings: [Placing], season: Int) -> List<Placing> {
  placings.filter(placing => season_of(placing.week) == season)
}

pub fn review(placings: [Placing]) -> Review {
  national = placings.filter(placing => placing.meet == :nationals and placing.place is not none)
  Review {
    won: placings.sum(placing => placing.prize()),
    meets: Set.of(placings.map(placing => placing.week)).size,
    wins: placings.count(placing => placing.place == 1),
    at_nationals: national.min_by(placing => (placing.place else 0, -placing.week)),
  }
}

// Everyone who's entered gets a placing, even if they make no total.
pub fn has_competed(placings: [Placing], person: Person) -> Bool {
  placings.any(placing => placing.person == person)
}

pub fn best_total(placings: [Placing], person: Person) -> Int? {
  placings
    .filter(placing => placing.person == person and placing.total > 0)
    .map(it => it.total)
    .max()
}
