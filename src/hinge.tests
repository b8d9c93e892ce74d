import ./geometry { Axis, Block, Extent }

fn board(across: Axis, faces: [Length; 6]) -> Part {
  finished = Block {
    x: Extent { low: faces[0], high: faces[1] },
    y: Extent { low: faces[2], high: faces[3] },
    z: Extent { low: faces[4], high: faces[5] },
  }

  Part("board", "board", across, finished, [0; 6])
}

// An upright, and a leaf on each side that covers 8 mm of its front.
fn hinge_for(height: Length, edge: Face, more: [Part] = []) -> Hinge? {
  parts: List<Part> = [
    board(:x, [4000, 4190, 0, 7000, 200, 4000]),
    board(:z, [4110, 8000, 0, 6900, 0, 190]),
    board(:z, [0, 4080, 0, 6900, 0, 190]),
  ]

  hinge_at(
    height,
    Mount { leaf: if edge == :left { 1 } else { 2 }, edge, upright: 0 },
    parts + more,
  )
}

test "a cup is midway between its plate holes, at either edge" {
  (edge, cup_x, plate_x) = each((Face.left, 225, 190), (Face.right, 3855, 0))
  hinge = hinge_for(1000, edge) else panic("it has room")
  expect hinge.edge == edge and hinge.overlay == 80
  expect [hinge.cup.center, hinge.lower_plate.center, hinge.upper_plate.center] == [
    Point { x: cup_x, y: 1000, z: 190 },
    Point { x: plate_x, y: 840, z: 370 },
    Point { x: plate_x, y: 1160, z: 370 },
  ]
}

test "each hole needs board around it, though the arm may reach past the leaf" {
  expect hinge_for(each(0, 185, 6725), :left) is none
  expect hinge_for(each(186, 6724), :left) is not none
}

test "an arm may touch a part on any side, but not overlap it" {
  (edge, left) = each((Face.left, 4190), (Face.right, 3700))
  arm: [Length; 6] = [left, left + 300, 700, 1300, 190, 990]
  (side, overlap) = (each(0..6), each(0, 1))
  outward = if side % 2 == 0 { -1 } else { 1 }

  var faces = copy arm
  faces[side] = arm[side] + 100 * outward
  faces[side ^ 1] = arm[side] - overlap * outward
  expect (hinge_for(1000, edge, [board(:y, faces)]) is none) == (overlap > 0)
}
