// What the rest of the season will cost as it's planned now, if nothing is won.
import ./calendar { Week }
import ./game { Game }
import ./week { bill_for, cost_of_week }

// `left` is the cash after the week is paid for, and is negative if the club would be short.
pub data Balance { week: Week, bill: Int, left: Int }

// From this week to the last of the season.
pub fn budget(game: Game) -> List<Balance> {
  claim result.size == 12 - game.week % 12
  claim every ahead, balance in result {
    balance.week == game.week + ahead
      and balance.bill == cost_of_week(game.programs_for(balance.week), game.trip_for(balance.week))
      and balance.left
        == (if ahead == 0 { game.club.books.balance() } else { result[ahead - 1].left })
          - balance.bill
  }

  var left = game.club.books.cash(), balances = List<Balance>()
  for week in game.weeks_left() {
    bill = bill_for(game.programs_for(week), game.trip_for(week)).total()
    left -= bill
    balances.push(Balance { week, bill, left })
  }

  balances
}

pub data Shortfall { week: Week, amount: Int }

// The first week that the club couldn't pay for, if it spent this much more today.
pub fn first_shortfall(balances: [Balance], spending: Int = 0) -> Shortfall? {
  claim match result {
    none => every balance in balances { balance.left - spending >= 0 }
    some(found) => found.amount > 0 and any at in 0..balances.size {
      (found.week, found.amount) == (balances[at].week, spending - balances[at].left)
        and every earlier in 0..at { balances[earlier].left - spending >= 0 }
    }
  }

  unpaid = try balances.first_where(balance => balance.left < spending)
  Shortfall { week: unpaid.week, amount: spending - unpaid.left }
}
