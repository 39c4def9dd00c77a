// The scoreboard on the wall.
import fields
import extra/data_table
import ../rules/card { Card, Series, attempts_per_lift }
import ../rules/people { Person }
import ../rules/scoreboard { Scoreboard }
import ../drawing/figure { singlet }

data Line { position: Size }
Line is fields.Fields

pub view BoardTable(board: Scoreboard, lifting: Person?) {
  live cards = board.ranking() + board.cards.filter(card => card.total() == 0)
  live columns = [
    ("place", "Place"), ("lifter", "Lifter"), ("snatch", "Snatch"), ("jerk", "Clean and jerk"),
    ("total", "Total"),
  ].map(((field, label)) => data_table.column(field, label, sortable: false, has_data: false))
  live lines = List.filled_by(@cards.size, position => Line { position })
  live table = data_table.table(@lines, line => "{line.position}", @columns)

  <data_table.Table table={@table} label="Scoreboard" cards={false} class="scoreboard">
    view cell(line, field) {
      card = @cards.get(line.position) else return
      match field {
        "place" => <span class="figure place">
          if card.total() > 0 { "{line.position + 1}" }
        </span>
        "lifter" => <Name person={card.person} is_lifting={card.person == lifting}/>
        "snatch" => <Attempts series={card.snatch}/>
        "jerk" => <Attempts series={card.jerk}/>
        else => <span class="figure total">{total_text(card)}</span>
      }
    }
  </data_table.Table>
}

fn total_text(card: Card) -> Text {
  if card.is_out() { "Out" } else if card.total() == 0 { "–" } else { "{card.total()}" }
}

view Name(person: Person, is_lifting: Bool) {
  <span
    class="name"
    class.ours={person.team == :ours}
    class.lifting={is_lifting}
    style.border-color={singlet(person.team)}
  >
    <b>{person.first_name}<span class="wide-only">" {person.last_name}"</span></b>
    <small>{person.team.title}</small>
  </span>
}

view Attempts(series: Series) {
  <span class="attempts">
    for i in 0..attempts_per_lift {
      if series.attempts.get(i) is some(attempt) {
        if attempt.outcome.is_good {
          <span class="good" class.counts={attempt == series.counted()}>{attempt.kilos}</span>
        } else {
          <s>{attempt.kilos}<span class="sr-only">" missed"</span></s>
        }
      } else {
        <span></span>
      }
    }
  </span>
}
