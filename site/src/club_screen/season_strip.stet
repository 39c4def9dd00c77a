// The twelve weeks of this season, with each meet's top prize or the club's best place in it.
import page
import widgets/floating
import ../career
import ../rules/calendar { Meet, Week, meet_in, weeks_per_season }
import ../words { dollars, meet_details, ordinal }

// In pixels.
const average_week_width = 96

const hover_delay = 300ms

pub view SeasonStrip() {
  live first = career.game.week / weeks_per_season * weeks_per_season

  // One meet's details show at a time. A picked meet's give way to the mouse, and then come back.
  var picked: Week? = none, hovered: Week? = none
  live shown = @hovered else @picked

  action hover(week: Week?) {
    restart if running

    if week is not none { await sleep(hover_delay) }
    @hovered = week
  }

  fn pick(week: Week?) {
    hover(none)
    @picked = week
  }

  task put_details_away {
    run while @shown is not none

    await race(() => await tap_outside(".fixture"), () => await Window.wait_for_key("Escape"))
    pick(none)
  }

  // On a phone the strip scrolls sideways, and has to keep this week in sight.
  task follow_the_week {
    restart on career.game.week

    await next_draw()
    Window.scroll("season-strip", max(0, career.game.week - @first - 1) * average_week_width, 0)
  }

  <ol id="season-strip" aria-label="This season's meets">
    for week in @first..@first + weeks_per_season {
      <li
        class.past={week < career.game.week}
        class.free={meet_in(week) is none}
        aria-current={if week == career.game.week { "step" } else { none }}
      >
        <small>{week - @first + 1}</small>
        if meet_in(week) is some(meet) {
          // It takes a move to hover, or Tab could scroll another meet under a mouse that's at
          // rest.
          <Fixture
            meet={meet}
            week={week}
            is_shown={@shown == week}
            on.pick={pick(week)}
            on.leave={@picked = none}
            on.pointermove={hover(week)}
            on.pointerleave={hover(none)}
          />
        }
      </li>
    }
  </ol>
}

view Fixture(meet: Meet, week: Week, is_shown: Bool, on.pick, on.leave, ...div) {
  live placings = career.game.club.books.placings.filter(placing => placing.week == week)

  <div class="fixture" ...>
    // A long press ends with no click.
    <button
      id="week-{week}"
      class="plain"
      data-allow-double-press=""
      aria-describedby={if is_shown { "meet-details" }}
      on.click={on.pick()}
      on.pointerup={on.pick()}
      on.focusin={
        on.pick()
        Window.scroll_into_view("week-{week}")
      }
      on.focusout={on.leave()}
    >
      <span class="title">{meet.title}</span>
      <b class="figure purse">
        if week >= career.game.week {
          {dollars(meet.prize(1))}
        } else if @placings.filter_map(placing => placing.place).min() is some(place) {
          {ordinal(place)}
        } else if @placings.is_empty() {
          "Skipped"
        } else {
          "Out"
        }
      </b>
    </button>
    if is_shown {
      <Details box="#week-{week}">"{meet.title}: {meet_details(meet, week)}"</Details>
    }
  </div>
}

view Details(box: Str, children: view()) {
  var anchor: floating.Anchor? = none

  // A panel would follow its element out of the window, so this one hangs from the nearest point
  // inside.
  fn place() {
    at = page.rect(box) else return
    (width, _) = Window.size()
    @anchor = :point((at.x + at.width / 2.0).clamp(0.0, F64(width)), max(0.0, at.y + at.height))
  }

  task follow_the_box {
    await all(
      () => await page.watch_rect(box, _ => place()),
      () => await page.watch_rect("html", _ => place()),
    )
  }

  if @anchor is some(point) {
    <floating.Panel
      id="meet-panel"
      anchor={point}
      placement={floating.Placement { align: :center, gap: 0 }}
    >
      <p id="meet-details" role="tooltip">children()</p>
    </floating.Panel>
  }
}

// Waits for a tap or a click. A finger that goes on to scroll doesn't count.
fn tap_outside(selector: Str) {
  loop {
    await Window.wait_for_press_outside(selector)
    is_tap = await race(
      () => {
        await Window.wait_for(["pointerup"])
        true
      },
      () => {
        await Window.wait_for(["pointercancel"])
        false
      },
    )
    if is_tap { return }
  }
}
