// A note for a new coach, which says what to try next during the first three weeks.
import ../career
import ../rules/game { Game }
import ../rules/training { Template }

fn tip_for(game: Game) -> Text? {
  match game.week {
    0 => first_week_tip(game)
    1 => "Every lifter responds differently. Pick each one, and move the sliders until the red line follows their dots. Then see what Equipment you can afford."
    2 => "Strength is built in the weeks spent at home, so don't chase every purse. Send those who could place, and let the others train."
    else => none
  }
}

fn first_week_tip(game: Game) -> Text {
  if not game.has_entries() {
    return "Three lifters, one garage, and three seasons to make a national champion. Start by entering someone for Saturday's meet."
  }

  for lifter in game.club.lifters {
    if game.is_entered(lifter.person) and lifter.plan == Template.build.plan {
      return "Training tires at once, and pays off later. Press Taper under {lifter.person.first_name}'s week, and watch Saturday's forecast rise."
    }
  }

  "Now train the week. On Saturday you'll call the weight for each of their attempts."
}

pub view Tip() {
  if tip_for(career.game) is some(tip) { <p id="tip" role="status">{tip}</p> }
}
