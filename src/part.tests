import ./geometry { Extent }

// A door of 400 by 700 mm.
const door = Block {
  x: Extent { low: 20, high: 4020 },
  y: Extent { low: 20, high: 7020 },
  z: Extent { low: 0, high: 190 },
}

test "a part with no strips is cut at its finished size" {
  part = Part("door 1", "door", :z, door, [0; 6])
  expect part.blank == door and part.strips.is_empty()
  expect part.cut == CutSize { length: 7000, width: 4000, thickness: 190 }
}

test "strips come off the cut size, and a door's upright ones run its whole height" {
  part = Part("door 1", "door", :z, door, [20, 20, 4, 10, 0, 0])
  expect part.cut == CutSize { length: 6986, width: 3960, thickness: 190 }
  expect part.strips.map(strip => (strip.face, strip.length, strip.thickness))
    == [(Face.left, 7000, 20), (Face.right, 7000, 20), (Face.bottom, 3960, 4), (Face.top, 3960, 10)]
}

test "strips that leave no board are refused" {
  expect Part("door 1", "door", :z, door, [2000, 1999, 0, 0, 0, 0]).cut.width == 1
  expect Part("door 1", "door", :z, door, [2000, 2000, 0, 0, 0, 0]) fails :too_small("door 1")
}
