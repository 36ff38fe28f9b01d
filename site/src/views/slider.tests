import random { Rng }
import test_tabs { BrowserTab, css }
import ../play/cast { Actor }
import ../rules/desk { FilterId }
import ./cueing { four_cues_address }
import ./touching { middle_of, open_on_touch_screen, started_by_tap }

with test_tabs

const narrator = "Narrator’s fader"

fn caps(tab: BrowserTab) -> List<Text> { tab.texts(css(".cap")) }

test "a tap just inside the top or the bottom of a cap leaves it where it is" {
  tab = open_on_touch_screen("/?play=116")
  (x, y) = middle_of(tab, css(".actor-narrator .cap"), narrator)
  for edge in [-11.0, 11.0] {
    tab.finger_down(narrator, x, y + edge)
    tab.finger_up()
    expect caps(tab) == List.filled(6, "0")
  }
}

test "a cap follows a drag that begins sideways, and nothing else moves" {
  tab = open_on_touch_screen("/?play=116")
  (x, y) = middle_of(tab, css(".actor-narrator .cap"), narrator)
  page = tab.bounding_box(css("main"))
  tab.finger_down(narrator, x, y)
  tab.finger_move(narrator, x + 18.0, y + 14.0)
  tab.finger_move(narrator, x + 18.0, y + 74.0)
  tab.finger_up()
  expect caps(tab) == ["off", "0", "0", "0", "0", "0"] and tab.bounding_box(css("main")) == page
}

test "two fingers ride two faders at once" {
  tab = open_on_touch_screen("/?play=116")
  (x, y) = middle_of(tab, css(".actor-narrator .cap"), narrator)
  tab.finger_down(narrator, x, y, finger: 1)
  tab.finger_down("Tree’s fader", x, y, finger: 2)
  tab.finger_move(narrator, x, y + 19.0, finger: 1)
  tab.finger_move("Tree’s fader", x, y - 19.0, finger: 2)
  expect caps(tab) == ["−6", "0", "0", "0", "0", "+6"]
  tab.finger_up(finger: 1)
  tab.finger_move("Tree’s fader", x, y - 28.0, finger: 2)
  expect caps(tab) == ["−6", "0", "0", "0", "0", "+9"]
}

test "a touch on the bare track brings the handle there, and it follows from there" {
  tab = open_on_touch_screen("/?play=116")
  (x, y) = middle_of(tab, css(".actor-narrator .cap"), narrator)
  tab.finger_down(narrator, x, y + 28.0)
  expect caps(tab)[0] == "−9"
  tab.finger_move(narrator, x, y + 19.0)
  tab.finger_up()
  expect caps(tab)[0] == "−6"
}

test "Go sets a held fader too, until that finger really moves again" {
  tab = started_by_tap(four_cues_address)
  (x, y) = middle_of(tab, css(".actor-narrator .cap"), narrator)
  tab.finger_down(narrator, x, y)
  tab.finger_move(narrator, x, y + 19.0)
  expect caps(tab)[0] == "−6"
  tab.press("v")
  tab.finger_move(narrator, x + 5.0, y + 21.0)
  expect caps(tab)[0] == "0" and tab.value(narrator) == "0"
  tab.finger_move(narrator, x, y + 28.0)
  expect caps(tab)[0] == "−9" and tab.value(narrator) == "-9"
}

test "the arrows go on from where a finger left a fader" {
  tab = open_on_touch_screen("/?play=116")
  (x, y) = middle_of(tab, css(".actor-narrator .cap"), narrator)
  tab.finger_down(narrator, x, y + 28.0)
  tab.finger_up()
  tab.press("up")
  expect caps(tab)[0] == "−8"
}

// What a slider is called, where its handle is drawn, and its lowest and highest settings.
data Control { label: Text, handle: Text, is_upright: Bool, low: Int, high: Int }

fn all_sliders() -> List<Control> {
  faders = Actor.all.map(actor => Control {
    label: "{actor.role}’s fader",
    handle: css(".actor-{actor.name} .cap"),
    is_upright: true,
    low: -18,
    high: 12,
  })

  faders + FilterId.all.map(id => Control {
    label: "Filter {id.letter}’s note",
    handle: css(".tuner:has(#filter-{id.name}) .knob"),
    is_upright: false,
    low: 0,
    high: 36,
  })
}

// From -1 to 1, and often at one end.
fn any_share(edit rng: Rng) -> F64 { (rng.float() * 4.0 - 2.0).clamp(-1.0, 1.0) }

fn expect_grip(tab: BrowserTab, slider: Control, start: Int, edit rng: Rng) {
  tab.type(slider.label, "{start}")
  (track, handle) = (tab.bounding_box(slider.label), tab.bounding_box(slider.handle))
  travel = if slider.is_upright { track.height - handle.height } else { track.width - handle.width }
  step = travel / F64(slider.high - slider.low)

  // At the lowest note, the first 4 pixels of a knob belong to the filter's switch.
  (middle_x, middle_y) = middle_of(tab, slider.handle, slider.label)
  x = max(middle_x + any_share(edit rng) * (handle.width / 2.0 - 1.0), 5.0)
  y = middle_y + any_share(edit rng) * (handle.height / 2.0 - 1.0)
  tab.finger_down(slider.label, x, y)
  expect tab.value(slider.label) == "{start}"

  for reach in [20.0, 60.0] {
    // A finger stops at the edge of the screen.
    to_x = (x + any_share(edit rng) * reach).clamp(1.0 - track.x, 389.0 - track.x)
    to_y = (y + any_share(edit rng) * reach).clamp(1.0 - track.y, 843.0 - track.y)
    tab.finger_move(slider.label, to_x, to_y)

    // It's at the nearest step to the finger, unless that has only trembled.
    along = if slider.is_upright { y - to_y } else { to_x - x }
    wanted = (F64(start) + along / step).clamp(F64(slider.low), F64(slider.high))
    value = tab.value(slider.label).to_int() else panic("a slider holds a number")
    expect (F64(value) - wanted).abs() <= 0.51 or (along.abs() < 3.0 and value == start)
  }

  held = tab.screen()
  tab.finger_up()
  expect tab.screen() == held and tab.bounding_box(slider.label) == track
}

test "a handle stays put wherever it's touched, and then goes as far as the finger does" {
  set_time_limit(240s)
  tab = open_on_touch_screen("/?play=116")
  var rng = random.new(1)
  for slider in all_sliders() {
    between = List.filled_by(3, _ => slider.low + rng.below(slider.high - slider.low))
    for start in [slider.low, slider.high] + between { expect_grip(tab, slider, start, edit rng) }
  }
}
