test "notes have their usual names and pitches" {
  expect name(0) == "C4" and name(9) == "A4" and name(18) == "F♯5" and name(36) == "C7"
  expect hertz(9).is_near(440.0, 0.01) and hertz(33).is_near(1760.0, 0.01)
  expect is_sharp(18) and not is_sharp(17)
}

test "a ring's note is the one whose four waves fit the distance" {
  // Four waves of 440 Hz are 3.12 m long.
  expect [312, 156, 78].map(distance => name(ringing_at(distance))) == ["A4", "A5", "A6"]
}

test "at every distance, no other note is nearer to the one whose four waves fit" {
  for distance in 1..=1500 {
    fitting = 4.0 * 34_300.0 / F64(distance)
    octaves_off = List.filled_by(37, note => {
      (440.0 * (F64(note - 9) / 12.0).exp2() / fitting).log2().abs()
    })

    expect octaves_off[ringing_at(distance)] == octaves_off.min()
  }
}

test "walking toward a loudspeaker never lowers the note" {
  for distance in 1..2000 { expect ringing_at(distance - 1) >= ringing_at(distance) }
}
