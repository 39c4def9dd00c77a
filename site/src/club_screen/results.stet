// Every result that the club has had, newest first.
import fields
import extra/data_table
import ../rules/books { Placing }
import ../rules/calendar { season_of, week_in_season }
import ../words { dollars, ordinal }

data Row {
  week: Int,
  meet: Text,
  lifter: Text,
  snatch: Int,
  jerk: Int,
  total: Int,
  place: Int?,
  prize: Int,
}

Row is fields.Fields

fn row_for(placing: Placing) -> Row {
  Row {
    week: placing.week,
    meet: placing.meet.title,
    lifter: placing.person.first_name,
    snatch: placing.snatch,
    jerk: placing.jerk,
    total: placing.total,
    place: placing.place,
    prize: placing.prize(),
  }
}

pub view Results(placings: List<Placing>) {
  live columns = [
    data_table.column("week", "When"),
    data_table.column("meet", "Meet"),
    data_table.column("lifter", "Lifter"),
    data_table.column("total", "Total", numeric: true),
    data_table.column("place", "Place", numeric: true),
    data_table.column("prize", "Prize", numeric: true),
  ]
  live rows = placings.map(row_for)
  live table =
    data_table.table(@rows, row => "{row.week} {row.lifter}", @columns, default_sort: "-week")

  <data_table.Table
    table={@table}
    label="Results"
    empty="There are no results yet. Enter someone for a meet."
    class="results"
  >
    view cell(row, field) {
      match field {
        "week" => "Season {season_of(row.week)}, week {week_in_season(row.week)}"
        "total" => if row.total == 0 {
          "None"
        } else {
          "{row.snatch} + {row.jerk} = " <b>{row.total}</b>
        }
        "place" => if row.place is some(place) { "{ordinal(place)}" } else { "Out" }
        "prize" => "{dollars(row.prize)}"
        else => "{@table.cell_text(row, field)}"
      }
    }
  </data_table.Table>
  if @table.page_count > 1 { <data_table.Footer table={@table}/> }
}
