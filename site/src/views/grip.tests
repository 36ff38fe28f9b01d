import test_tabs { BrowserTab, css }
import ../play/cast { Actor }
import ../rules/desk { Fader, FilterId }
import ../rules/notes { Note }
import ./touching { middle_of, open_on_touch_screen }

with test_tabs

const narrator = "Narrator’s fader"

fn caps(tab: BrowserTab) -> List<Text> { tab.texts(css(".cap")) }

test "a tap just inside the top or the bottom of a cap leaves it where it is" {
  tab = open_on_touch_screen("/?play=116")
  (x, y) = middle_of(tab, css(".actor-narrator .cap"), narrator)
  for edge in [-11.0, 11.0] {
    tab.finger_down(narrator, x, y + edge)
    tab.finger_up()
    expect caps(tab) == List.filled(6, "0")
  }
}

test "a cap follows a drag that begins sideways, and nothing else moves" {
  tab = open_on_touch_screen("/?play=116")
  (x, y) = middle_of(tab, css(".actor-narrator .cap"), narrator)
  page = tab.bounding_box(css("main"))
  tab.finger_down(narrator, x, y)
  tab.finger_move(narrator, x + 18.0, y + 14.0)
  tab.finger_move(narrator, x + 18.0, y + 74.0)
  tab.finger_up()
  expect caps(tab) == ["off", "0", "0", "0", "0", "0"] and tab.bounding_box(css("main")) == page
}

test "two fingers ride two faders at once" {
  tab = open_on_touch_screen("/?play=116")
  (x, y) = middle_of(tab, css(".actor-narrator .cap"), narrator)
  tab.finger_down(narrator, x, y, finger: 1)
  tab.finger_down("Tree’s fader", x, y, finger: 2)
  tab.finger_move(narrator, x, y + 19.0, finger: 1)
  tab.finger_move("Tree’s fader", x, y - 19.0, finger: 2)
  expect caps(tab) == ["−6", "0", "0", "0", "0", "+6"]
  tab.finger_up(finger: 1)
  tab.finger_move("Tree’s fader", x, y - 28.0, finger: 2)
  expect caps(tab) == ["−6", "0", "0", "0", "0", "+9"]
}

type Setting = fader(Actor, Fader) | filter(FilterId, Note)

// How far a touch is from the middle of a handle toward its edge.
type Percent = Int where -95 <= it <= 95

type Pixels = Int where -60 <= it <= 60
data Move { along: Pixels, across: Pixels }

// What a slider is called, where its handle is drawn, and how many steps it has.
data Slider { label: Text, handle: Text, is_upright: Bool, start: Int, low: Int, high: Int }

fn slider_of(setting: Setting) -> Slider {
  match setting {
    :fader(actor, fader) => Slider {
      label: "{actor.role}’s fader",
      handle: css(".actor-{actor.name} .cap"),
      is_upright: true,
      start: fader,
      low: -18,
      high: 12,
    }
    :filter(id, note) => Slider {
      label: "Filter {id.letter}’s note",
      handle: css(".tuner:has(#filter-{id.name}) .knob"),
      is_upright: false,
      start: note,
      low: 0,
      high: 36,
    }
  }
}

test "a handle stays put wherever it's touched, and then goes as far as the finger does" (
  setting: Setting,
  right: Percent,
  down: Percent,
  moves: [Move; 2],
) {
  set_time_limit(240s)
  slider = slider_of(setting)
  tab = open_on_touch_screen("/?play=116")
  tab.type(slider.label, "{slider.start}")
  (track, handle) = (tab.bounding_box(slider.label), tab.bounding_box(slider.handle))
  travel = if slider.is_upright { track.height - handle.height } else { track.width - handle.width }
  step = travel / F64(slider.high - slider.low)

  // At the lowest note, the first 4 pixels of a knob belong to the filter's switch.
  (middle_x, middle_y) = middle_of(tab, slider.handle, slider.label)
  x = max(middle_x + handle.width * F64(right) / 200.0, 5.0)
  y = middle_y + handle.height * F64(down) / 200.0
  tab.finger_down(slider.label, x, y)
  expect tab.value(slider.label) == "{slider.start}"

  for move in moves {
    (along, across) = (F64(move.along), F64(move.across))
    if slider.is_upright {
      tab.finger_move(slider.label, x + across, y - along)
    } else {
      tab.finger_move(slider.label, x + along, y + across)
    }

    // It's at the nearest step to the finger, give or take a tremor of under 3 pixels at the start.
    wanted = (F64(slider.start) + along / step).clamp(F64(slider.low), F64(slider.high))
    value = tab.value(slider.label).to_int() else panic("a slider holds a number")
    expect (F64(value) - wanted).abs() <= 0.51 or (along.abs() < 3.0 and value == slider.start)
  }

  held = tab.screen()
  tab.finger_up()
  expect tab.screen() == held and tab.bounding_box(slider.label) == track
}
