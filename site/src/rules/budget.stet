// What the rest of the season will cost as it's planned now, if nothing is won.
import ./calendar { Week }
import ./game { Game }
import ./week { bill_for }

// `left` is the cash after the week is paid for, and is negative if the club would be short.
pub data Balance { week: Week, bill: Int, left: Int }

// From this week to the last of the season.
pub fn budget(game: Game) -> List<Balance> {
  var left = game.club.books.cash(), balances = List<Balance>()
  for week in game.weeks_left() {
    bill = bill_for(game.programs_for(week), game.trip_for(week)).total()
    left -= bill
    balances.push(Balance { week, bill, left })
  }

  balances
}

pub data Shortfall { week: Week, amount: Int }

// The first week that the club couldn't pay for, if it spent this much more today.
pub fn first_shortfall(balances: [Balance], spending: Int = 0) -> Shortfall? {
  unpaid = try balances.first_where(balance => balance.left < spending)
  Shortfall { week: unpaid.week, amount: spending - unpaid.left }
}
