// Shared by the page tests.
import json
import test_tabs { BrowserTab, css, open_blank_tab, wait }
import ./career { storage_key }
import ./rules/game { Game }
import ./rules/sample_saves { opened }

// Opens the page on a game that's already under way.
pub fn open_game(game: Game, has_touch: Bool = false) -> BrowserTab {
  open_save(json.encode(game), has_touch: has_touch)
}

pub fn open_save(text: Str, has_touch: Bool = false) -> BrowserTab {
  tab = open_blank_tab()
  if has_touch { tab.add_touch_screen() }
  tab.visit("/")
  tab.store(:local, storage_key, text)
  tab.reload()
  tab
}

pub fn saved_game(tab: BrowserTab) -> Game {
  opened(tab.stored(:local, storage_key) else panic("no game is saved"))
}

// The text of the one element that matches.
pub fn text_of(tab: BrowserTab, selector: Str) -> Text {
  [text] = tab.texts(css(selector)) else panic("{selector} doesn't match just one element")
  text
}

// Whether all of the one element that matches is inside a window of this size.
pub fn is_on_screen(tab: BrowserTab, target: Str, width: Int, height: Int) -> Bool {
  box = tab.bounding_box(target)
  0.0 <= box.x <= F64(width) - box.width and 0.0 <= box.y <= F64(height) - box.height
}

// Something at the club has the focus, and all of it is in the window, clear of the bottom bar and
// of the season's own heading.
pub fn expect_focus_in_sight(tab: BrowserTab, width: Int) {
  focus = css(":focus")
  expect tab.count(focus) == 1 and tab.count(css("main :focus")) == 1
  expect is_on_screen(tab, focus, width, bar_top(tab))
  if tab.is_visible(css(".season th:first-child")) and tab.count(css(".season :focus")) == 1 {
    heading = tab.bounding_box(css(".season th:first-child"))
    expect tab.bounding_box(focus).y >= heading.y + heading.height
  }
}

fn bar_top(tab: BrowserTab) -> Int {
  tab.bounding_box(css(".go-bar")).y.to_int() else panic("the bar is in the window")
}

// Presses "tab" or "shift+tab" until the target has the focus. Each stop before it is in sight.
pub fn tab_to(tab: BrowserTab, target: Str, key: Str, width: Int) {
  while not tab.is_focused(target) {
    tab.press(key)
    if tab.count(css(":is([role=tabpanel], .results):focus")) == 1 {
      // A whole panel or table may be taller than the window, and so shows its top.
      expect 0.0 <= tab.bounding_box(css(":focus")).y < F64(bar_top(tab)) / 2.0
    } else if not tab.is_focused(target) {
      expect_focus_in_sight(tab, width)
    }
  }
}

// An attribute of the one element that matches.
pub fn number(tab: BrowserTab, selector: Str, attribute: Str) -> F64 {
  tab.attribute(css(selector), attribute)?.to_float() else panic("{selector} has no {attribute}")
}

// Reads a height in a chart as kilograms, by its gridlines and their labels.
pub fn kilos_at(tab: BrowserTab, chart: Str, y: F64) -> F64 {
  labels = tab.texts(css("{chart} .tick")).filter_map(it => it.to_float())
  [low, .., high] = labels else panic("{chart} has no axis")
  low_y = number(tab, "{chart} line:nth-of-type(1)", "y1")
  high_y = number(tab, "{chart} line:nth-of-type({labels.size})", "y1")
  low + (high - low) * (y - low_y) / (high_y - low_y)
}

pub fn click_all(tab: BrowserTab, targets: [Str]) {
  for target in targets { tab.click(target) }
}

pub fn train_week(tab: BrowserTab, button: Str = "Train the week") {
  tab.click(button)
  wait(2s)
}

// Holds a key down while it repeats.
pub fn hold(tab: BrowserTab, key: Str, seconds: Int) {
  tab.key_down(key)
  for _ in 0..seconds * 10 {
    wait(100ms)
    tab.key_repeat(key)
  }

  tab.key_up(key)
}
