// Shared by the tests that open a career from an earlier version.
import json
import ./game { Game }
import ./lifter { LaterRoutine }
import ./training { Plan }

// This game as the version before `made_usual` saved it. Each of Ada's entries is a week, a plan
// and whether it had been replaced.
pub fn older_save(game: Game, entries: [(Int, Plan, Bool)]) -> Text {
  listed = entries.map(((week, plan, is_replaced)) => {
    "[{week},{json.encode(LaterRoutine { plan, is_replaced })}]"
  })

  (start, rest) = json.encode(game).replace(`"made_usual":[],`, "").cut_text(`"later_routines":[`)
  start + `"later_routines":[` + listed.join(",") + (rest else panic("Ada has the first of them"))
}
