import test_tabs { BrowserTab, css }
import ../helpers { saved_game, text_of }
import ../rules/coaches { Coach, big_meets, career }
import ../rules/game { Game }
import ../rules/training { Template }
import ./season_helpers { busy_season, days, forecasts, money, open_season, shown }

with test_tabs

test "a new career's season has every week, costs nothing, and isn't changed by looking" {
  tab = open_season(Game(1))
  expect tab.texts(css(".season th")) == ["Week", "Ada", "Bruno", "Mei", "Money"]
  expect forecasts(tab, "bruno")
    == [185, 187, 191, 194, 197, 200, 203, 205, 208, 210, 212, 214].map(it => "{it} kg")
  for week in 1..=12 { expect money(tab, week) == ["Costs nothing", "$120 left"] }
  expect tab.count(css(".beats, .worn, .pencilled")) == 0

  tab.click("Bruno, week 12")
  expect text_of(tab, "#log h2") == "Bruno's log" and saved_game(tab) == Game(1)
}

test "each week shows its days, its meet and its money" {
  var game = Game(1)
  game.set_going(:ada, game.week, true)
  for week in [10, 11] { game.set_going(:bruno, week, true) }
  game.set_plan(:bruno, 11, Template.taper.plan)
  game.set_travel(10, :train)
  game.set_plan(:mei, 4, [:massage, :rest, :rest, :rest, :rest, :light])
  tab = open_season(game)
  expect shown(tab, "ada", 1) == ["176 kg", "Beats 3 of 5"] and shown(tab, "bruno", 1) == ["185 kg"]
  expect days(tab, "bruno", 12) == "Solid, Light, Light, Rest, Rest, Meet"
  expect days(tab, "mei", 5) == "Massage, Rest, Rest, Rest, Rest, Light"
  expect tab.texts(css(".pencilled .plan")) == ["Pencilled: By day", "Pencilled: Taper"]
  expect tab.texts(css(".season .heading span"))[7..]
    == ["Casino Cash Night by train", "Nationals by van"]
  expect money(tab, 5) == ["Costs $12", "$108 left"] and money(tab, 11) == ["Costs $96", "$12 left"]
  expect money(tab, 12) == ["Costs $58", "$46 short"]
  expect shown(tab, "bruno", 12)[2] == "Back to back: costs up to 7 kg of fitness."
  expect tab.count(css(".worn")) == 1
}

test "a later season starts from its own week, and ends at week 12" {
  tab = open_season(busy_season())
  expect tab.texts(css(".season .heading b")) == List.filled_by(10, i => "{i + 3}")
  expect tab.count(css(".season .cell")) == 60
}

test "a recruit gets a column before the money, with nothing planned in it" {
  var game = career(1, 6, Coach { meets: big_meets, invests: false })
  game.set_plan(:mei, 11, Template.taper.plan)
  game.set_going(:mei, 11, true)
  tab = open_season(game)
  tab.click("Sign Tomas")
  expect tab.texts(css(".season th")) == ["Week", "Ada", "Bruno", "Mei", "Tomas", "Money"]
  expect tab.texts(css("[id^=cell-tomas] .plan"))
    == ["Build", "Usual", "Usual", "Usual", "Usual", "Usual"]
  expect tab.count(css(".going")) == 1 and shown(tab, "tomas", 12).size == 1
}
