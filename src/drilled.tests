import ./geometry { Extent, Length, Point }

// Only a hole's part and block matter here.
fn hole_between(low: Length, high: Length, part: Size = 0) -> Hole {
  across = Extent { low: 0, high: 80 }
  block = Block { x: across, y: Extent { low, high }, z: across }
  Hole { part, face: :top, center: Point { x: 0, y: 0, z: 0 }, diameter: 80, depth: 80, block }
}

test "a hole is in the way of one that it touches, whichever bands they start and end in" {
  heights = [0, band_height - 1, band_height, band_height + 1, 2 * band_height, 4 * band_height]
  (low, high, other_low, other_high) = (each(heights), each(heights), each(heights), each(heights))
  if low >= high or other_low >= other_high { return }

  var drilled = Drilled([])
  drilled.add(hole_between(low, high))
  expect drilled.is_in_way_of(hole_between(other_low, other_high))
    == (low <= other_high and other_low <= high)
  expect not drilled.is_in_way_of(hole_between(other_low, other_high, part: 1))
}
