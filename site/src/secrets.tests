// The coach has to learn the rates from the logs, and can't see the luck that's to come. Each test
// opens two saves that differ only in those, and looks for anything that tells them apart.
import json
import test_tabs { BrowserTab, css }
import ./helpers { open_game, open_save }
import ./rules/body { Rates }
import ./rules/coaches { Coach, big_meets, career }
import ./rules/game { Game }
import ./rules/sample_games { opener }
import ./rules/sample_saves { opened }

with test_tabs

// Everyone's true rates become the opposite of what they were, and the seed changes.
fn with_other_secrets(game: Game) -> Text {
  var save = json.encode(game).replace(`"seed":` + "{game.seed}", `"seed":` + "{game.seed + 1}")
  for lifter in game.club.lifters {
    Rates { gain, tiring, recovery } = lifter.rates
    other = Rates { gain: 6 - gain, tiring: 6 - tiring, recovery: 6 - recovery }
    save = save.replace(
      json.encode(lifter),
      json.encode(lifter)
        .replace(`"rates":` + json.encode(lifter.rates), `"rates":` + json.encode(other)),
    )
  }

  changed = opened(save)
  expect changed.seed != game.seed
  expect changed.club.lifters[0].ability() != game.club.lifters[0].ability()
  save
}

// What `look` sees of a game, and of one with other secrets.
fn both_ways(game: Game, look: fn(BrowserTab) -> Text) -> (Text, Text) {
  tab = open_game(game)
  real = look(tab)
  tab.close()
  (real, look(open_save(with_other_secrets(game))))
}

fn screen_and_chart(tab: BrowserTab) -> Text {
  lines = [".fitness", ".form:not(.forecast)", ".forecast"].map(
    line => tab.attribute(css("polyline{line}"), "points") else panic("there's no {line}")
  )
  tab.screen() + lines.join("\n")
}

test "nothing at the club gives away the true rates, not even the laptop" {
  game = career(u32(each(1, 10)), 8, Coach { meets: big_meets })
  (real, other) = both_ways(game, tab => {
    var seen = ""
    tab.click("Enter Ada")
    for lifter in game.club.lifters {
      tab.click("{lifter.person.first_name}'s log")
      seen += screen_and_chart(tab)
      tab.click("Find the best fit")
      seen += screen_and_chart(tab)
    }

    for desk in ["Equipment", "Results"] {
      tab.click(desk)
      seen += tab.screen()
    }

    seen
  })

  expect real == other
}

test "the season's forecast doesn't give away the true rates, in its table or its chart" {
  var game = career(u32(each(1, 10)), 5, Coach { meets: big_meets })
  for lifter in copy game.club.lifters {
    for week in [6, 10, 11] { game.set_going(lifter.person, week, true) }
    game.set_plan(lifter.person, 11, [:rest; 6])
  }

  (real, other) = both_ways(game, tab => {
    var seen = ""
    tab.click("Season")
    for lifter in game.club.lifters {
      tab.click("{lifter.person.first_name}, week 12")
      seen += tab.screen() + tab.texts(css(".season td")).join("\n")
      seen += tab.attribute(css(".season-line"), "points") else panic("there's no line")
    }

    seen
  })

  expect real.contains("Beats") and real == other
}

test "the advice on a weight gives away neither the true ability nor the luck" {
  game = opener(:ada, seed: u32(each(1, 10)))
  (real, other) = both_ways(game, tab => {
    var seen = tab.screen()
    while not tab.is_disabled("Heavier") {
      tab.click("Heavier")
      seen += tab.screen()
    }

    seen
  })

  expect real.contains("Out of reach") and real == other
}

test "the rates are told after the last season, and not after the first two" {
  season = each(1..=3)
  (real, other) = both_ways(career(1, season * 12, Coach { meets: big_meets }), tab => tab.screen())
  expect (real == other) == (season < 3)
}
