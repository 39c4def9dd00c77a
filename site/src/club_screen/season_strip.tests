import test_tabs { BrowserTab, css, role, wait }
import ../helpers { is_on_screen, open_game, saved_game }
import ../rules/coaches { Coach, big_meets, nobody_goes }
import ../rules/game { Game }

with test_tabs

fn name_of(meet: Meet) -> Text { css("#season-strip .title", text: meet.title) }

fn shown(tab: BrowserTab) -> List<Text> { tab.texts(role(:tooltip)) }

test "a tap shows a meet's details, until a tap somewhere else" {
  dockyard = "Dockyard Cup: 1 hour away, and $15 a lifter. The field totals about 172 to 188 kg."
  tab = open_game(Game(1), has_touch: true)
  tab.resize(390, 800)
  tab.tap(name_of(:dockyard))
  expect shown(tab) == [dockyard]
  wait(5s)
  expect shown(tab) == [dockyard]

  tab.finger_down(css("#season-strip"), 350.0, 20.0)
  tab.finger_move(css("#season-strip"), 10.0, 20.0)
  tab.finger_up()
  expect shown(tab) == [dockyard] and is_on_screen(tab, role(:tooltip), 390, 800)
  tab.tap(name_of(:nationals))
  expect shown(tab)
    == ["Nationals: 2 hours away, and $50 a lifter. The field totals about 211 to 245 kg."]

  tab.tap(css(".scene"))
  expect shown(tab) == [] and saved_game(tab) == Game(1)
}

test "the longest details fit the smallest phone" {
  var game = coaches.career(1, 12, nobody_goes)
  game.start_season()
  tab = open_game(game, has_touch: true)
  tab.resize(320, 640)
  tab.tap(name_of(:casino))
  expect shown(tab)
    == ["Casino Cash Night: 4 hours away, and $40 a lifter. The field totals about 215 to 244 kg."]
  expect is_on_screen(tab, role(:tooltip), 320, 640) and not tab.overflows_horizontally(css("html"))
}

test "Tab shows each meet's details in turn while the calendar scrolls, and Escape hides them" {
  set_time_limit(2m)
  (width, height) = each((320, 640), (700, 800))
  tab = open_game(Game(1))
  tab.resize(width, height)
  tab.focus("How to play")
  for meet in Meet.all {
    tab.press("tab")
    wait(1s)
    expect shown(tab).map(text => Text(text.cut(':').0)) == [meet.title]
    expect is_on_screen(tab, role(:tooltip), width, height)
    if meet == :seaside {
      expect shown(tab) == [
        "Seaside Classic: 3 hours away, and $25 a lifter. The field totals about 194 to 213 kg.",
      ]
    }
  }

  tab.press("escape")
  expect shown(tab) == []
}

fn box_of(meet: Meet) -> Text { css("#season-strip > li:nth-child({meet.week})") }

// What the mouse reads about each meet, in a window that's wide enough for them all.
fn read_by_mouse(tab: BrowserTab) -> List<Text> {
  var read = List<Text>()
  for meet in Meet.all {
    tab.hover(css("#season-strip > li:nth-child({meet.week}) .purse"))
    wait(400ms)
    expect shown(tab).size == 1 and shown(tab)[0].starts_with("{meet.title}: ")
    read += shown(tab)
  }

  tab.hover(css("#top"))
  read
}

test "a finger and a keyboard read all that the mouse can about every meet, at any width" {
  set_time_limit(5m)
  (weeks, width) = each((0, 320), (34, 390), (0, 700), (34, 1000))
  game = coaches.career(1, weeks, Coach { meets: big_meets })
  tab = open_game(game)
  tab.set_frame_rate(5)
  read = read_by_mouse(tab)
  tab.resize(width, 640)

  tab.focus("How to play")
  for text in read {
    tab.press("tab")
    wait(400ms)
    expect shown(tab) == [text] and is_on_screen(tab, role(:tooltip), width, 640)
    expect is_on_screen(tab, css(":focus"), width, 640)
  }

  for i, meet in reverse Meet.all {
    tab.tap(box_of(meet))
    wait(400ms)
    expect shown(tab) == [read[i]] and is_on_screen(tab, role(:tooltip), width, 640)
  }

  expect not tab.overflows_horizontally(css("html")) and saved_game(tab) == game
}

type Reading =
  | tap(Meet)
  | click(Meet)
  | focus(Meet)
  | hover(Meet)
  | hover_elsewhere
  | tap_elsewhere
  | focus_elsewhere
  | escape

const readings: List<Reading> = [
  :tap(:dockyard),
  :click(:regionals),
  :focus(:church_hall),
  :hover(:nationals),
  :hover_elsewhere,
  :tap_elsewhere,
  :focus_elsewhere,
  :escape,
]

// Each reading is tried after each other one. The mouse only borrows the place of a meet that's
// been picked.
test "the details that show are of the one meet that was last asked about" {
  set_time_limit(5m)
  tab = open_game(Game(1))
  tab.set_frame_rate(5)
  var picked: Meet? = none, hovered: Meet? = none
  for step in readings.flat_map(first => readings.flat_map(second => [first, second])) {
    match step {
      :tap(meet) => tab.tap(box_of(meet))
      :click(meet) => tab.click(box_of(meet))
      :focus(meet) => {
        tab.focus("How to play")
        for _ in 0..=Int(meet) { tab.press("tab") }
      }
      :hover(meet) => for target in [css("#top"), box_of(meet)] { tab.hover(target) }
      :hover_elsewhere => tab.hover(css("#top"))
      :tap_elsewhere => tab.tap(css("#cash"))
      :focus_elsewhere => for target in ["How to play", "Training"] { tab.focus(target) }
      :escape => tab.press("escape")
    }

    (picked, hovered) = match step {
      :tap(meet) | :click(meet) | :focus(meet) => (meet, none)
      :hover(meet) => (picked, meet)
      :hover_elsewhere => (picked, none)
      :focus_elsewhere => (none, hovered)
      :tap_elsewhere | :escape => (none, none)
    }

    wait(400ms)
    titles = shown(tab).map(text => Text(text.cut(':').0))
    expect titles == if (hovered else picked) is some(meet) { [meet.title] } else { [] }
  }

  expect saved_game(tab) == Game(1)
}

test "holding a corner of a meet's box shows its details, and scrolling the page keeps them" {
  tab = open_game(Game(1), has_touch: true)
  tab.resize(390, 640)
  tab.finger_down(box_of(:dockyard), 100.0, 38.0)
  wait(2s)
  tab.finger_up()
  tab.finger_down(css("section.saturday"), 100.0, 20.0)
  tab.finger_move(css("section.saturday"), 100.0, -300.0)
  tab.finger_up()
  wait(400ms)
  expect not is_on_screen(tab, box_of(:dockyard), 390, 640)
  expect tab.has_text(role(:tooltip), "Dockyard Cup")
    and is_on_screen(tab, role(:tooltip), 390, 640)
}

test "a mouse that rests on the calendar doesn't get in the way of Tab" {
  tab = open_game(Game(1))
  tab.resize(320, 640)
  tab.click(box_of(:dockyard))
  for meet in Meet.all[2..] {
    tab.press("tab")
    wait(1s)
    expect tab.has_text(role(:tooltip), meet.title) and is_on_screen(tab, role(:tooltip), 320, 640)
  }
}

test "a press on the details puts them away, and doesn't reach the button behind them" {
  game = coaches.career(1, 6, Coach { meets: big_meets, invests: false })
  tab = open_game(game)
  tab.tap(box_of(:nationals))
  (details, button) = (tab.bounding_box(role(:tooltip)), tab.bounding_box("Sign Tomas"))
  expect details.overlaps(button)
  tab.point_at(role(:tooltip), button.x - details.x + 10.0, button.y - details.y + 5.0)
  if each(true, false) { tab.tap(role(:tooltip)) } else { tab.click(role(:tooltip)) }
  wait(1s)
  expect shown(tab) == [] and saved_game(tab) == game
}

test "the details stay on the screen when a phone is turned upright" {
  tab = open_game(Game(1), has_touch: true)
  tab.resize(800, 390)
  tab.tap(box_of(:regionals))
  tab.resize(320, 800)
  wait(400ms)
  expect tab.has_text(role(:tooltip), "Regionals") and is_on_screen(tab, role(:tooltip), 320, 800)
}
