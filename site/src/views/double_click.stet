// The first half of a double click can put something else under the pointer. Three guards keep the
// second half from landing on it, and double_click.tests tries them all:
//
// - Stet itself drops the browser's click on a button that has just taken another's place, as when
//   the cue sheet's rows move.
// - `is_second_tap` in taps.stet does the same for the clicks that the page makes for a second
//   finger, which Stet doesn't drop.
// - `Shield`, here, covers the spot whenever the whole screen changes. That also spares what isn't
//   a button: a fader, the filter chart, or the outside of a dialog, where a click would close it.
import widgets/dialog
import ../booth { Phase }
import ../screen { Pane }

pub const double_click_time = 500ms

data Screen { phase: Phase, open_panes: Set<Pane> }

// A press that has just ended, with its place in the window and the screen that it was made on.
data Press { x: F64, y: F64, screen: Screen }

var last_press: Press? = none

fn current_screen() -> Screen { Screen { phase: booth.phase, open_panes: screen.open_panes } }

pub action remember_press(event: PointerEvent) {
  restart if running

  @last_press = Press { x: event.client_x, y: event.client_y, screen: current_screen() }
  await sleep(double_click_time)
  @last_press = none
}

// An invisible patch, the size of a fingertip, that takes the press and leaves the focus alone.
pub view Shield() {
  if @last_press is some(press) and press.screen != current_screen() {
    <div
      class="shield"
      style.left="{press.x}px"
      style.top="{press.y}px"
      on.mousedown={event.prevent_default()}
      on.pointerup={event.stop_propagation()}
    ></div>
  }
}

// Use this for every dialog. The browser lays one over the whole page, where it would get the press
// ahead of the page's Shield, so it needs one inside it.
pub view ShieldedDialog(on.close, children: view(), ...dialog) {
  <dialog.Dialog on.close={on.close()} ...>
    children()
    <Shield/>
  </dialog.Dialog>
}
