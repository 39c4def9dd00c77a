// A lifter's log as a picture: the readings, the notebook's line through them, and the days' work.
import ../rules/forecast { Forecast }
import ../rules/notebook { Morning }
import ../rules/training { Activity, meet_strain }
import ../words { kg }
import ./scale { Gridlines, Scale, left, right, scale_for, top }

// The days' bars stand on this, below the scale.
const floor = 192.0

fn log_scale(expected: Forecast) -> Scale {
  line = expected.sketch.past + expected.sketch.ahead
  grams = expected.sketch.entries.map(entry => entry.reading)
    + line.flat_map(morning => [morning.total, morning.fresh])
  scale_for(grams, line.size)
}

pub view LogChart(expected: Forecast, name: Str) {
  live scale = log_scale(expected)
  live today = expected.sketch.entries.size
  live saturday = expected.saturday(expected.this_week)

  <svg
    viewBox="0 0 480 208"
    role="img"
    aria-label="{name}'s log, with {kg(@saturday.total)} forecast for Saturday"
  >
    <rect
      class="this-week"
      x={@scale.x(@today)}
      width={@scale.x(@today + 7) - @scale.x(@today)}
      y={top}
      height={floor - top}
    />
    <Gridlines scale={@scale}/>
    <Lines scale={@scale} line={expected.sketch.past + expected.sketch.ahead} today={@today}/>
    for day, entry in expected.sketch.entries key day {
      <circle class="reading" cx={@scale.x(day + 1)} cy={@scale.y(entry.reading)} r="2.7"/>
    }
    for day, activity in expected.sketch.entries.map(entry => entry.activity)
          + expected.days[..7].map(it => it.activity)
        key day {
      <DayBar scale={@scale} day={day} activity={activity}/>
    }
    <SaturdayRing
      x={@scale.x(@today + expected.days_until(expected.this_week))}
      y={@scale.y(@saturday.total)}
      morning={@saturday}
    />
    <text x={left} y="205">"{@today / 7} weeks ago"</text>
    <text class="middle" x={(@scale.x(@today) + @scale.x(@today + 7)) / 2.0} y="205">
      "this week"
    </text>
    <text class="tick" x={right} y="205">"if resting"</text>
  </svg>
}

view Lines(scale: Scale, line: List<Morning>, today: Int) {
  live totals = scale.points(0, line.map(morning => morning.total))
  live fresh = scale.points(0, line.map(morning => morning.fresh))

  <polygon class="tiredness" points={(@totals + @fresh.reversed()).join(" ")}/>
  <polyline class="fitness" points={@fresh.join(" ")}/>
  <polyline class="form" points={@totals[..today].join(" ")}/>
  <polyline class="form forecast" points={@totals[max(0, today - 1)..].join(" ")}/>
}

view DayBar(scale: Scale, day: Int, activity: Activity) {
  live strain = match activity {
    :trained(session) => Int(session.strain)
    :competed => meet_strain
  }

  live height = 3.0 + F64(strain_shown(@strain)) / 6.0

  <rect
    class="bar day-{match activity { :trained(session) => session.name; :competed => "meet" }}"
    x={scale.x(day) + 0.7}
    y={floor - @height}
    width={scale.x(1) - left - 1.4}
    height={@height}
    rx="1"
  />
}

// A meet's bar would run into the lines above.
fn strain_shown(strain: Int) -> Int { min(strain, 160) }

view SaturdayRing(x: F64, y: F64, morning: Morning) {
  <line class="pointer" x1={x} x2={x} y1={top - 2.0} y2={y}/>
  <circle class="saturday" cx={x} cy={y} r="4.5"/>
  <text class="middle flag" x={x} y="10">"Saturday {kg(morning.total)}"</text>
}
