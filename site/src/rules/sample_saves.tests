// Saves that the tests share, and opening one as the page does.
import json
import ./game { Game, read_save }
import ./training { Plan }

pub fn opened(save: Str) -> Game { read_save(save) else panic("the save can't be read") }

pub fn reloaded(game: Game) -> Game { opened(json.encode(game)) }

// The page wrote this in week 7 of season 2, before a meet left any wear.
pub const career_before_wear: Str = embed "sample_saves/before_wear.json"

// The page wrote this in week 1 of seed 1, while it still saved an empty `later_routines`. Recover
// is usual for Ada from week 2, and again from week 9. Bruno was withdrawn on a taper, and Mei is
// booked for the Nationals by hotel.
pub const career_planned_ahead: Str = embed "sample_saves/planned_ahead.json"

// This game as the version before `made_usual` saved it. Each of Ada's entries is a week, a plan
// and whether it had been replaced.
pub fn older_save(game: Game, entries: [(Int, Plan, Bool)]) -> Text {
  listed = entries.map(((week, plan, is_replaced)) => {
    json.fill(`[?,{"plan":?,"is_replaced":?}]`, week, plan, is_replaced)
  })

  (start, rest) = json.encode(game).cut_text(`"made_usual":[]`)
  others =
    (rest else panic("Ada has the first of them")).replace(`"made_usual":`, `"later_routines":`)
  start + `"later_routines":[` + listed.join(",") + "]" + others
}
