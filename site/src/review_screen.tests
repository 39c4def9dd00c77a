import test_tabs { css, wait }
import ./helpers { open_game, saved_game, text_of }
import ./rules/coaches { Coach, big_meets, career, nobody_goes, play }
import ./rules/game { Game }

with test_tabs

test "a season with no meets ends quietly, and the next one starts" {
  tab = open_game(career(1, 12, nobody_goes))
  expect text_of(tab, "h2") == "No place at the Nationals"
  expect tab.texts(css(".review dd")) == ["$0", "0", "0"]
  expect tab.texts(css(".best")) == ["Didn't compete", "Didn't compete", "Didn't compete"]
  expect tab.count(css(".truth")) == 0

  tab.click("Start season 2")
  wait(1s)
  expect tab.texts(css(".top-bar dd"))[..2] == ["2 of 3", "1"]
}

type Showing = stays_home | misses_snatches | misses_jerks | totals

// Plays a week at a free meet. If Ada makes a total, it's 30 + 30 kg.
fn show(edit game: Game, showing: Showing) {
  game.start_season()
  game.set_going(:ada, game.week, showing != :stays_home)
  expect game.train()
  while game.board()?.next_up() is some(card) {
    misses = showing == (if card.lift() == :snatch { :misses_snatches } else { :misses_jerks })
    kilos = if misses { 200 } else { 28 + card.series(card.lift()).attempts.size }
    if card.person == :ada { game.call(kilos) } else { game.let_lift() }
  }

  game.collect()
}

test "someone who was never entered didn't compete, and someone who missed every snatch has no total" {
  var game = Game(1)
  show(edit game, :misses_snatches)
  play(edit game, 11, nobody_goes)
  expect open_game(game).texts(css(".best")) == ["No total", "Didn't compete", "Didn't compete"]
}

// Season 2's review leaves out the meet in season 1, and the career's has both.
test "a lifter's card tells staying home from missing, whatever they did at each meet" {
  set_time_limit(2m)
  (first, second, seasons) = (each(Showing.all), each(Showing.all), each(2, 3))
  var game = Game(1)
  show(edit game, first)
  play(edit game, 11, nobody_goes)
  show(edit game, second)
  play(edit game, seasons * 12 - 13, nobody_goes)

  reviewed: List<Showing> = if seasons == 2 { [second] } else { [first, second] }
  card = open_game(game).texts(css(".best"))[0]
  expect (card == "Best total 60 kg") == reviewed.has(:totals)
  expect (card == "Didn't compete") == reviewed.all(it => it == :stays_home)
  expect card is "Best total 60 kg" | "Didn't compete" | "No total"
}

test "a season's review leaves out the seasons before it" {
  coach = Coach { meets: [:church_hall, :market], invests: false }
  (first, second) = (career(1, 12, coach).club.books, career(1, 24, coach).club.books)
  tab = open_game(career(1, 24, coach))
  expect tab.texts(css(".review dd")) == ["${second.winnings() - first.winnings()}", "2", "2"]

  // Each season has two meets with three placings, and Bruno wins them all.
  expect second.placings[9].person == :bruno
  expect tab.texts(css(".best"))[1] == "Best total {second.placings[9].total} kg"
}

test "a career ends with its champion and the truth about each lifter" {
  game = career(1, 36, Coach { meets: big_meets, studies: true })
  champion = game.club.books.placings.last_where(placing => placing.place == 1) else panic("no win")
  tab = open_game(game)
  expect champion.week == 35
  expect text_of(tab, "h2") == "{champion.person.full_name()}, national champion"
  expect tab.texts(css(".review dd"))[0] == text_of(tab, "#won")
  expect tab.texts(css(".truth"))[0]
    .starts_with("Gains very quickly, tires very easily, recovers steadily.")

  tab.click("Start a new career")
  wait(1s)
  expect tab.texts(css(".top-bar dd")) == ["1 of 3", "1", "$0", "$120"]
  expect saved_game(tab).seed != 1
}

test "someone at the lowest level of tiring tires very little" {
  tab = open_game(career(10, 36, nobody_goes))
  expect tab.texts(css(".truth"))[1]
    == "Gains very slowly, tires very little, recovers very quickly."
}
