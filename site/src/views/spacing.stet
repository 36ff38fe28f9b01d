// Keeps the pins' heads from covering one another. Places are pixels from the chart's left edge.

// A head is 19 pixels wide in filters.css, and has a little air on each side.
const head_room = 22

// Where to put the middles of heads whose stems stand at these places, from left to right.
pub fn spread(stems: [Int], width: Int) -> List<Int> {
  // No head covers another, or leaves a chart that's wide enough for them all.
  claim result.size == stems.size
  claim every right in 0..result.size {
    every left in 0..right { result[right] - result[left] >= 22 }
  }

  claim if width >= 22 * stems.size {
    every head in result { 11 <= head <= width - 11 }
  }

  // Pushing each head clear of those on its left would make room, and so would pushing it clear of
  // those on its right. Going halfway between the two keeps a crowd centered on its stems.
  var heads = List<Int>()
  for i, stem in stems {
    invariant width < 22 * stems.size
      or every head in heads { 11 <= head <= width - 11 - 22 * (stems.size - i) }

    var rightward = stem, leftward = stem
    for j, other in stems {
      clear = other + (i - j) * head_room
      if j < i { rightward = max(rightward, clear) } else { leftward = min(leftward, clear) }
    }

    least = if heads.last() is some(last) { last + head_room } else { head_room / 2 }
    most = width - head_room / 2 - (stems.size - 1 - i) * head_room
    heads.push(max(least, min((rightward + leftward) / 2, most)))
  }

  heads
}

test "heads that have room stay on their stems" {
  expect spread([11, 33, 200, 289], 300) == [11, 33, 200, 289]
  expect spread([], 300).is_empty()
}

test "a crowd spreads evenly to both sides, and leaves the others alone" {
  expect spread([100, 100, 250], 300) == [89, 111, 250]
  expect spread([20, 100, 108, 116], 300) == [20, 86, 108, 130]
}

test "a crowd at either end moves inward" {
  expect spread([4, 4, 296, 296], 300) == [11, 33, 267, 289]
}
