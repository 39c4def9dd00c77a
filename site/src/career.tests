// Two tabs share one career. One that's frozen in the background misses what the other saves.
import json
import test_tabs { BrowserTab, role, wait }
import ./helpers { open_game, saved_game }
import ./rules/careers { Coach, big_meets }

with test_tabs

const nobody_goes = Coach { meets: [], invests: false }

// A free meet, at the moment of this lifter's first attempt.
fn opener(seed: Seed, week: Week, person: Person) -> Game {
  var played = careers.career(seed, week, nobody_goes)
  played.set_entered(person, true)
  played.set_plan(person, [:rest; 6])
  expect played.train()
  while played.board()?.next_up()?.person != person { played.let_lift() }
  played
}

fn save_elsewhere(tab: BrowserTab, newer: Game, is_heard: Bool = true) {
  tab.store(:local, storage_key, json.encode(newer), is_heard: is_heard)
}

test "a tab left on a finished career doesn't erase the one that's been started since" {
  tab = open_game(careers.career(1, 36, nobody_goes))
  newer = careers.career(2, 5, Coach { meets: big_meets })
  save_elsewhere(tab, newer, is_heard: false)
  tab.click("Start a new career")
  wait(1s)
  expect saved_game(tab) == newer
}

test "a question left open at one meet doesn't skip the next" {
  tab = open_game(opener(1, 0, :ada))
  tab.click("Skip to the end")
  save_elsewhere(tab, careers.career(1, 1, nobody_goes))
  save_elsewhere(tab, opener(1, 3, :mei))
  tab.click(role(:button, "Skip"))
  expect saved_game(tab) == opener(1, 3, :mei)
}
