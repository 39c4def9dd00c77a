// Shared by the page tests.
import json
import test_tabs { BrowserTab, css, open_blank_tab, wait }
import ./career { storage_key }
import ./rules/game { Game }

// Opens the page on a game that's already under way.
pub fn open_game(game: Game) -> BrowserTab { open_save(json.encode(game)) }

pub fn open_save(text: Str) -> BrowserTab {
  tab = open_blank_tab()
  tab.visit("/")
  tab.store(:local, storage_key, text)
  tab.reload()
  tab
}

pub fn saved_game(tab: BrowserTab) -> Game {
  json.try_decode<Game>(tab.stored(:local, storage_key) else "") else panic("no game is saved")
}

// The text of the one element that matches.
pub fn text_of(tab: BrowserTab, selector: Str) -> Text {
  [text] = tab.texts(css(selector)) else panic("{selector} doesn't match just one element")
  text
}

pub fn train_week(tab: BrowserTab, button: Str = "Train the week") {
  tab.click(button)
  wait(2s)
}
