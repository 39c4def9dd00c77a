import test_tabs { BrowserTab, css, role, wait }
import ../helpers { is_on_screen, open_game, saved_game }
import ../rules/careers { Coach, big_meets }
import ../rules/game { Game }

with test_tabs

fn name_of(meet: Meet) -> Text { css("#season-strip .title", text: meet.title) }

fn shown(tab: BrowserTab) -> List<Text> { tab.texts(role(:tooltip)) }

test "a tap shows a meet's details, until a tap somewhere else" {
  dockyard = "Dockyard Cup: 1 hour away, and $15 a lifter. The field totals about 172 to 188 kg."
  tab = open_game(Game(1), has_touch: true)
  tab.resize(390, 800)
  tab.tap(name_of(:dockyard))
  expect shown(tab) == [dockyard]
  wait(5s)
  expect shown(tab) == [dockyard]

  tab.finger_down(css("#season-strip"), 350.0, 20.0)
  tab.finger_move(css("#season-strip"), 10.0, 20.0)
  tab.finger_up()
  expect shown(tab) == [dockyard] and is_on_screen(tab, role(:tooltip), 390, 800)
  tab.tap(name_of(:nationals))
  expect shown(tab)
    == ["Nationals: 2 hours away, and $50 a lifter. The field totals about 211 to 245 kg."]

  tab.tap(css(".scene"))
  expect shown(tab) == [] and saved_game(tab) == Game(1)
}

test "the longest details fit the smallest phone" {
  var game = careers.career(1, 12, Coach { meets: [] })
  game.start_season()
  tab = open_game(game, has_touch: true)
  tab.resize(320, 640)
  tab.tap(name_of(:casino))
  expect shown(tab)
    == ["Casino Cash Night: 4 hours away, and $40 a lifter. The field totals about 215 to 244 kg."]
  expect is_on_screen(tab, role(:tooltip), 320, 640) and not tab.overflows_horizontally(css("html"))
}

test "Tab shows each meet's details in turn while the calendar scrolls, and Escape hides them" {
  set_time_limit(2m)
  (width, height) = each((320, 640), (700, 800))
  tab = open_game(Game(1))
  tab.resize(width, height)
  tab.focus("How to play")
  for meet in Meet.all {
    tab.press("tab")
    wait(1s)
    expect shown(tab).map(text => Text(text.cut(':').0)) == [meet.title]
    expect is_on_screen(tab, role(:tooltip), width, height)
    if meet == :seaside {
      expect shown(tab) == [
        "Seaside Classic: 3 hours away, and $25 a lifter. The field totals about 194 to 213 kg.",
      ]
    }
  }

  tab.press("escape")
  expect shown(tab) == []
}
