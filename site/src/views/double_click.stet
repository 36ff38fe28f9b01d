// When a click changes the screen, something else comes to lie under the pointer. This keeps the
// second half of a double click from landing on it.
import widgets/dialog
import ../booth { Phase }
import ../screen { Pane }

pub const double_click_time = 500ms

data Screen { phase: Phase, open_panes: Set<Pane> }

// A press that has just ended, with its place in the window and the screen that it was made on.
data Press { x: F64, y: F64, screen: Screen }

var latest: Press? = none

fn current_screen() -> Screen { Screen { phase: booth.phase, open_panes: screen.open_panes } }

pub action remember(event: PointerEvent) {
  restart if running

  @latest = Press { x: event.client_x, y: event.client_y, screen: current_screen() }
  await sleep(double_click_time)
  @latest = none
}

// An invisible patch, the size of a fingertip, that takes the press and leaves the focus alone.
pub view Shield() {
  if @latest is some(press) and press.screen != current_screen() {
    <div
      class="shield"
      style.left="{press.x}px"
      style.top="{press.y}px"
      on.mousedown={event.prevent_default()}
      on.pointerup={event.stop_propagation()}
    ></div>
  }
}

// An open dialog lies over the whole page, and nothing outside it can be pressed, not even the
// page's Shield. So each dialog has its own.
pub view ShieldedDialog(on.close, children: view(), ...dialog) {
  <dialog.Dialog on.close={on.close()} ...>
    children()
    <Shield/>
  </dialog.Dialog>
}
