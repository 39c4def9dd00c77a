// What the coach is shown while picking a weight. It comes from the warm-up and the scoreboard.
import ./body { Grams }
import ./card { Card, Kilos }
import ./judging { odds }
import ./scoreboard { Place, Scoreboard }

// The weights on offer, which run from well inside the warm-up to well beyond it.
pub data Choices { lightest: Kilos, heaviest: Kilos }

pub fn choices(card: Card, warm_up: Grams) -> Choices {
  claim card.least() <= result.lightest < result.heaviest

  lightest = max(card.least(), warm_up / 1000 - 10)
  Choices { lightest, heaviest: max(lightest + 5, warm_up / 1000 + 7) }
}

pub fn Choices.all(self) -> List<Kilos> {
  List.filled_by(@heaviest - @lightest + 1, extra => @lightest + extra)
}

// The heaviest safe weight, or the lightest if none is safe.
pub fn Choices.cautious(self, warm_up: Grams) -> Kilos {
  @all().last_where(kilos => odds(kilos, warm_up) == :safe) else @lightest
}

// Where the next lifter would stand if they made this weight.
pub fn place_with(board: Scoreboard, kilos: Kilos) -> Place? {
  lifter = try board.next_up()
  var imagined = copy board
  if not imagined.record(kilos, :firm) { return none }
  imagined.place_of(lifter.person)
}

pub data Target { kilos: Kilos, place: Place }

// The least weight for each of the three best places on offer, unless the lightest would do.
pub fn targets(board: Scoreboard, offered: Choices) -> List<Target> {
  found = offered.all()[1..].filter_map(kilos => {
    place = try place_with(board, kilos)
    if place == place_with(board, kilos - 1) { none } else { Target { kilos, place } }
  })

  found[max(0, found.size - 3)..]
}
