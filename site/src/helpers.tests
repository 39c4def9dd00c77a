// Shared by the page tests.
import json
import test_tabs { BrowserTab, css, open_blank_tab, wait }
import ./career { storage_key }
import ./rules/game { Game }

// Opens the page on a game that's already under way.
pub fn open_game(game: Game, has_touch: Bool = false) -> BrowserTab {
  open_save(json.encode(game), has_touch: has_touch)
}

pub fn open_save(text: Str, has_touch: Bool = false) -> BrowserTab {
  tab = open_blank_tab()
  if has_touch { tab.add_touch_screen() }
  tab.visit("/")
  tab.store(:local, storage_key, text)
  tab.reload()
  tab
}

pub fn saved_game(tab: BrowserTab) -> Game {
  json.try_decode<Game>(tab.stored(:local, storage_key) else "") else panic("no game is saved")
}

// The text of the one element that matches.
pub fn text_of(tab: BrowserTab, selector: Str) -> Text {
  [text] = tab.texts(css(selector)) else panic("{selector} doesn't match just one element")
  text
}

// Whether all of the one element that matches is inside a window of this size.
pub fn is_on_screen(tab: BrowserTab, target: Str, width: Int, height: Int) -> Bool {
  box = tab.bounding_box(target)
  0.0 <= box.x <= F64(width) - box.width and 0.0 <= box.y <= F64(height) - box.height
}

pub fn train_week(tab: BrowserTab, button: Str = "Train the week") {
  tab.click(button)
  wait(2s)
}

// Holds a key down while it repeats.
pub fn hold(tab: BrowserTab, key: Str, seconds: Int) {
  tab.key_down(key)
  for _ in 0..seconds * 10 {
    wait(100ms)
    tab.key_repeat(key)
  }

  tab.key_up(key)
}
