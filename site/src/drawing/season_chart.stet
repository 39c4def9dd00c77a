// A lifter's forecast for each day of the season that's left, with the fields that they'll meet.
import ../rules/body { whole_kilos }
import ../rules/calendar { Week, week_in_season }
import ../rules/forecast { Forecast }
import ../rules/rivals { FieldRange }
import ../words { kg, kg_range }
import ./scale { Gridlines, bottom, scale_for, top }

// A meet that the lifter is going to, and what its rivals can total, in kilograms.
pub data Fixture { key week: Week, title: Text, field: FieldRange }

pub view SeasonChart(expected: Forecast, weeks: List<Week>, meets: List<Fixture>, name: Str) {
  live totals = ([expected.today()] + expected.sketch.ahead).map(morning => morning.total)
  live scale = scale_for(
    @totals + meets.flat_map(meet => [meet.field.weakest * 1000, meet.field.strongest * 1000]),
    expected.sketch.ahead.size,
  )
  live summaries = meets.map(meet => {
    " {meet.title}: {kg(expected.saturday(meet.week).total)}, against {kg_range(meet.field)}."
  })

  <svg
    viewBox="0 0 480 180"
    role="img"
    aria-label="{name}'s forecast to week 12.{@summaries.join("")}"
  >
    <Gridlines scale={@scale}/>
    for week in weeks {
      <text class="week" x={@scale.x(expected.days_until(week))} y={bottom + 17.0}>
        {week_in_season(week)}
      </text>
    }
    for meet in meets {
      <rect
        class="field"
        x={@scale.x(expected.days_until(meet.week)) - 6.0}
        y={@scale.y(meet.field.strongest * 1000)}
        width="12"
        height={@scale.y(meet.field.weakest * 1000) - @scale.y(meet.field.strongest * 1000)}
        rx="3"
      />
    }
    <polyline class="season-line" points={@scale.points(-1, @totals).join(" ")}/>
    for meet in meets {
      (x, total) = (@scale.x(expected.days_until(meet.week)), expected.saturday(meet.week).total)
      <line class="pointer" x1={x} x2={x} y1={top - 2.0} y2={@scale.y(total)}/>
      <circle class="meet" cx={x} cy={@scale.y(total)} r="4.5"/>
      <text class="flag" x={x} y="12">{whole_kilos(total)}</text>
    }
  </svg>
}
