// Which presses from week 0 still stand after these saves, each of which leaves the game in a week.
fn standing_after(saves: [(Saver, Week)]) -> List<Scope> {
  began = SavesSeen(Occasion { seed: 1, week: 0 })
  var now = copy began
  for (saver, week) in saves { now.add(saver, Occasion { seed: 1, week }) }
  Scope.all.filter(scope => still_stands(scope, began, now))
}

test "any press still stands after a save in the same week, from any tab" {
  expect standing_after([(each(Saver.all), 0)]) == Scope.all
}

test "only a press about the whole career outlasts a week that its own tab finishes" {
  expect standing_after([(:this_tab, 1)]) == [:whole_career]
  expect standing_after([(:another_tab, 0), (:this_tab, 1), (:another_tab, 1)]) == [:whole_career]
}

test "no press stands once another tab has taken the game to another week" {
  expect standing_after([(:another_tab, 1)]) == []
  expect standing_after([(:this_tab, 1), (:another_tab, 2)]) == []
}
