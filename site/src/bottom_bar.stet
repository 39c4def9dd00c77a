// What stays at the foot of the window however the page is scrolled, without hiding the focus.
import page
import ./career

// In pixels. It leaves room for the focus ring, and for the label round a box.
const margin = 12.0

const keyboard_focus = "main :focus-visible"

pub view BottomBar(children: view()) {
  task follow_the_focus {
    loop {
      await Window.wait_for(["focusin"])
      await reveal_focus()
    }
  }

  // A press can make the bar taller.
  task uncover_the_focus {
    restart on career.game, career.dropped_presses

    await next_draw()
    control = page.rect(keyboard_focus) else return
    if page.rect("#bottom-bar") is some(bar) and bar.overlaps(control) { await reveal_focus() }
  }

  <div id="bottom-bar">children()</div>
}

// The browser takes whatever is under the bar to be in sight. One scroll may not be enough, since a
// sticky column doesn't always move with the page.
fn reveal_focus() {
  var last_top: Int? = none
  while wanted_top() is some(top) and top != last_top {
    last_top = top
    Window.scroll("html", 0, top)
    await next_draw()
  }
}

// How far down the page should be scrolled. What's too tall to fit has its top shown.
fn wanted_top() -> Int? {
  control = try page.rect(keyboard_focus)
  (bar, whole) = (try page.rect("#bottom-bar"), try page.rect("html"))
  covered = max(0.0, control.y + control.height + margin - bar.y)
  (min(covered, control.y - margin) - whole.y).round().to_int()
}
