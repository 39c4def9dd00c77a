import test_tabs { css, open_tab, wait }
import ./helpers { open_game, text_of, train_week }
import ./rules/game { Game }

with test_tabs

test "a career starts with three lifters and a little money" {
  tab = open_tab("/")
  expect tab.texts(css(".top-bar dd")) == ["1 of 3", "1", "$0", "$120"]
  expect tab.texts(css(".lifter .name")) == ["Ada", "Bruno", "Mei"]
}

test "a double click trains one week, which is still there after a reload" {
  tab = open_tab("/")
  tab.double_click("Train the week")
  wait(5s)
  tab.reload()
  expect text_of(tab, "#week") == "2"
}

test "two tabs that train at once train one week between them" {
  first = open_game(Game(1))
  second = open_tab("/")
  first.click("Train the week")
  wait(500ms)
  train_week(second)
  expect text_of(first, "#week") == "2" and text_of(second, "#week") == "2"
}

test "a save that can't be read gives a new career" {
  tab = open_tab("/")
  tab.store(:local, career.storage_key, "\{\"week\": 99")
  tab.reload()
  train_week(tab)
  expect text_of(tab, "#week") == "2"
}
