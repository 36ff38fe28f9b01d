// The browser's own slider, which lies unseen over the drawing of a fader or a filter. It takes the
// mouse and the keys itself. It would jump to a finger and ignore one that sets off across it, so
// fingers are followed here.
import browser

// A slider's settings, the way that it runs, and the length of its handle in pixels.
pub data Track { low: Int, high: Int, is_upright: Bool, handle: F64 }

// A finger that strays by fewer pixels than this is being kept still.
const tremor = 3.0

// A finger on a slider. Its places are in pixels, and count toward the high end.
data Grip {
  // The finger's first place, and the setting that this stands for.
  start: F64,
  setting_at_start: F64,
  pixels_per_step: F64,
  // Where the finger last had its way, and the setting that it chose, if it has chosen one yet.
  place: F64,
  chosen: Int? = none,
}

fn Track.place_of(self, event: PointerEvent) -> F64 {
  if @is_upright { -event.client_y } else { event.client_x }
}

fn Track.nearest(self, setting: F64) -> Int { setting.round().to_int_clamped(@low, @high) }

pub view Slider(track: Track, setting: Int, on.slide: Int, ...input) {
  var grips = Map<Int, Grip>()

  fn keep_touches_from_browser(element: HTMLElement) {
    element.on_touchstart(touch => {
      touch.prevent_default()
      element.focus(prevent_scroll: true, focus_visible: false)
    }, passive: false)
  }

  // A finger takes the handle as it is, or brings it over from elsewhere on the track.
  fn grab(event: PointerEvent) {
    if not (event.touch or event.pen) { return }
    (along, length) = if track.is_upright {
      (event.height - event.y, event.height)
    } else {
      (event.x, event.width)
    }

    pixels_per_step = (length - track.handle) / F64(track.high - track.low)
    touched = F64(track.low) + (along - track.handle / 2.0) / pixels_per_step
    is_on_handle = (touched - F64(setting)).abs() * pixels_per_step <= track.handle / 2.0 + 1.0
    start = track.place_of(event)
    setting_at_start = if is_on_handle { F64(setting) } else { touched }
    @grips[event.id] = Grip { start, setting_at_start, pixels_per_step, place: start }
    if not is_on_handle { on.slide(track.nearest(touched)) }
  }

  // If Go or a key has moved the handle, it stays there until the finger really moves.
  fn drag(event: PointerEvent) {
    grip = @grips.get(event.id) else return
    place = track.place_of(event)
    if grip.chosen != setting and (place - grip.place).abs() < tremor { return }
    chosen = track.nearest(grip.setting_at_start + (place - grip.start) / grip.pixels_per_step)
    @grips[event.id] = Grip { ..grip, place, chosen }
    if chosen != setting { on.slide(chosen) }
  }

  <input
    type="range"
    min={track.low}
    max={track.high}
    value={setting}
    on.input={on.slide(value)}
    on.mount={keep_touches_from_browser(element)}
    on.pointerdown={grab(event)}
    on.pointermove={drag(event)}
    on.pointerup={_ = @grips.swap_remove(event.id)}
    on.pointercancel={_ = @grips.swap_remove(event.id)}
    ...
  />
}
