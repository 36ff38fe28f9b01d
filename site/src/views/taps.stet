// A browser makes no click of a tap that shares the screen with another finger, so this does, for
// every button on the page. It goes by touch events, since there are no pointer events for a finger
// that lands while another is scrolling.
import browser
import ./double_click { double_click_time }

// A finger that strays further than this many pixels is swiping.
const longest_stray = 15.0

// A finger on a control, with its place and the page's zoom when it landed.
data Tap { control: HTMLElement, x: F64, y: F64, zoom: F64, is_alone: Bool = true }

var taps = Map<Int, Tap>()

// The tap that has just been made, and where its control was at the time.
var last_tap: (Tap, DOMRect)? = none

task listen {
  document.on_touchstart(event => land(event), passive: true)
  document.on_touchmove(event => drop_swipes(event), passive: true)
  document.on_touchend(event => lift(event), passive: false)
  document.on_touchcancel(event => {
    for touch in event.changed_touches { _ = @taps.swap_remove(touch.identifier) }
  })
}

fn zoom() -> F64 { window.visual_viewport?.scale else 1.0 }

fn control_under(touch: Touch) -> HTMLElement? {
  touch.target.as<Element>()?.closest("button, a, label")?.as<HTMLElement>()
}

fn land(event: TouchEvent) {
  for touch in event.changed_touches {
    _ = @taps.swap_remove(touch.identifier)
    control = control_under(touch) else continue
    @taps[touch.identifier] = Tap { control, x: touch.client_x, y: touch.client_y, zoom: zoom() }
  }

  if event.touches.size > 1 {
    for _, edit tap in @taps { tap.is_alone = false }
  }
}

fn drop_swipes(event: TouchEvent) {
  for touch in event.changed_touches {
    tap = @taps.get(touch.identifier) else continue
    stray = (touch.client_x - tap.x).hypot(touch.client_y - tap.y)
    if stray > longest_stray { _ = @taps.swap_remove(touch.identifier) }
  }
}

fn lift(event: TouchEvent) {
  drop_swipes(event)
  for touch in event.changed_touches {
    tap = @taps.swap_remove(touch.identifier) else continue

    // The still finger of a pinch isn't tapping.
    if tap.zoom != zoom() { continue }
    if is_second_tap(tap) {
      make_no_click(event)
      continue
    }

    remember_tap(tap)
    if not tap.is_alone {
      make_no_click(event)
      press(tap.control)
    }
  }
}

// Keeps the browser from making a click of its own.
fn make_no_click(event: TouchEvent) {
  if event.cancelable { event.prevent_default() }
}

action remember_tap(tap: Tap) {
  restart if running

  @last_tap = (tap, tap.control.get_bounding_client_rect())
  await sleep(double_click_time)
  @last_tap = none
}

// Whether the first half of a double tap has put another control under the second. Stet drops such
// a click by itself, but not one that the page has made. double_click.stet lists the other guards.
fn is_second_tap(tap: Tap) -> Bool {
  (first, box) = @last_tap else return false
  not tap.control.is_same_node(first.control)
    and (tap.x - first.x).hypot(tap.y - first.y) <= 2.0 * longest_stray
    and box.left < tap.x < box.right
    and box.top < tap.y < box.bottom
}

action press(control: HTMLElement) {
  overlap if running

  await control.click()
}
