// When a click changes the screen, something else comes to lie under the pointer. This keeps the
// second half of a double click from landing on it.
import ../booth { Phase }

pub const double_click_time = 500ms

data Screen { phase: Phase, shows_sheet: Bool, shows_plays: Bool, shows_help: Bool }

// A press that has just ended, with its place in the window and the screen that it was made on.
data Press { x: F64, y: F64, screen: Screen }

var latest: Press? = none

fn current_screen(shows_help: Bool) -> Screen {
  Screen {
    phase: booth.phase,
    shows_sheet: booth.shows_sheet,
    shows_plays: booth.my_plays is not none,
    shows_help,
  }
}

pub action remember(event: PointerEvent, shows_help: Bool) {
  restart if running

  @latest = Press { x: event.client_x, y: event.client_y, screen: current_screen(shows_help) }
  await sleep(double_click_time)
  @latest = none
}

// An invisible patch, the size of a fingertip, that takes the press and leaves the focus alone.
pub view Shield(shows_help: Bool) {
  if @latest is some(press) and press.screen != current_screen(shows_help) {
    <div
      class="shield"
      style.left="{press.x}px"
      style.top="{press.y}px"
      on.mousedown={event.prevent_default()}
      on.pointerup={event.stop_propagation()}
    ></div>
  }
}
