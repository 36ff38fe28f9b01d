import ./desk { Channel, Fader }

type Centimeters = Int where 30 <= it <= 900

// A desk on which the first few microphones are open, starting with the Narrator's.
fn desk_with(open: Int, fader: Fader = 0) -> Desk {
  var made = Desk {}
  for i, edit channel in made.channels { channel = Channel { fader, is_muted: i >= open } }
  made
}

test "a lone microphone at 0 dB is on the edge at one meter" {
  expect loop_gain(desk_with(1), :narrator, 100) == 0
  expect loop_gain(desk_with(1), :narrator, 200) == -60
  expect loop_gain(desk_with(1, fader: 7), :narrator, 200) == 10
}

test "a muted microphone makes no loop, and nor does one whose fader is at the bottom" {
  expect loop_gain(desk_with(1), :queen, 50) is none
  expect loop_gain(desk_with(6, fader: -18), :queen, 50) is none
}

test "the loop gain is the textbook's" (fader: Fader, distance: Centimeters) {
  open = each(1..=6)
  gain = loop_gain(desk_with(open, fader: fader), :narrator, distance) else return
  factor = F64(10.0).pow(F64(fader) / 20.0) * F64(open).sqrt() / (F64(distance) / 100.0)
  expect (F64(gain) / 10.0).is_near(20.0 * factor.log10(), 0.1)
}

// No proof can follow the logarithm, so this tries each distance. The hall is 14 m across.
test "the air's gain is the inverse of the distance, at every distance in the hall" {
  for centimeters in 1..=1500 {
    factor = F64(10.0).pow(F64(air_gain(centimeters)) / 200.0)
    expect (factor * F64(centimeters)).is_near(100.0, 0.58)
  }

  expect air_gain(0) == air_gain(1)
}

test "a filter cuts only the notes beside its own, and two on one note cut twice as much" {
  // At 1.56 m the ring is A5, which is note 21, and the air takes 3.9 dB.
  var filtered = desk_with(1)
  var gains = List<Int?>()
  for note in 18..=24 {
    filtered.filters[0] = Filter { note, is_on: true }
    gains.push(loop_gain(filtered, :narrator, 156))
  }

  expect gains == [-39, -79, -129, -159, -129, -79, -39]

  filtered.filters = [Filter { note: 21, is_on: true }; 3]
  filtered.filters[2].is_on = false
  expect loop_gain(filtered, :narrator, 156) == -279
}

test "a ring falls slowly at a gain of one, and moves faster the further the gain is from it" {
  expect next_ring(300, 0) == 299
  expect next_ring(300, 1) == 301 and next_ring(300, 30) == 303
  expect next_ring(300, -1) == 299 and next_ring(300, none) == 285
  expect [-4, -5, -56, -57, -200].map(gain => next_ring(300, gain)) == [299, 298, 286, 285, 285]
  expect next_ring(loudest_ring, 200) == loudest_ring
}
