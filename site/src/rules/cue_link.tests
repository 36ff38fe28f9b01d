import ../play/cast { Actor }
import ./operators { only }

pub fn full_sheet() -> Sheet {
  var sheet = Sheet {}
  for number in 1..=24 {
    sheet.put(number, Cue.of(only(Actor.all[number % 6], number - 12)))
  }

  sheet
}

test "any sheet reads back from its text" (play_number: Int, sheet: Sheet) {
  expect decode(play_number, encode(play_number, sheet)) == sheet
}

// The text was worked out apart from this code, with zlib's CRC-32.
test "a text that's been sent goes on meaning the same cues" {
  var sheet = Sheet {}
  sheet.put(2, Cue.of(only(:queen, -18)))
  sheet.put(24, Cue.of(only(:tree, 12)))
  expect encode(116, sheet) == "22N0NNNNoNNNNNu1419066997"
  expect decode(116, "22N0NNNNoNNNNNu1419066997") == sheet
}

test "a text that's cut short, added to or meant for another play is refused" {
  text = encode(116, full_sheet())
  for at in 0..text.size {
    expect decode(116, text[..at]) is none and decode(116, text[at + 1..]) is none
    expect decode(116, text[..at] + text[at + 1..]) is none
  }

  expect decode(116, text + ".") is none and decode(116, text + text) is none
  expect decode(116, text.lower_ascii()) is none and decode(117, text) is none
}

test "a text with a wrong character, or two that are swapped, is refused" (
  sheet: Sheet,
  place: u8,
  character: u8,
) {
  sent = encode(116, sheet).into_bytes()
  at = Int(place) % sent.size
  var changed = copy sent, swapped = copy sent
  changed[at] = character
  swapped.swap(at, (at + 1) % sent.size)
  for text in [changed, swapped] { expect text == sent or decode(116, text) is none }
}

test "any other text is refused" (text: List<u8>) { expect decode(116, text) is none }
