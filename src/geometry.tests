test read_millimeters {
  "19"       => some(190)
  "0.4"      => some(4)
  "0"        => some(0)
  "100000"   => some(1_000_000)
  "100000.1" => none
  "0.45"     => none
  "-1"       => none
  "thick"    => none
  ""         => none
}

test millimeters {
  190   => "19 mm"
  4     => "0.4 mm"
  12000 => "1200 mm"
  0     => "0 mm"
}

test "a face and its opposite are the two ends of one axis" {
  face = each(Face.all)
  expect face.opposite().axis == face.axis and face.opposite().is_high != face.is_high
  expect face == if face.is_high { face.axis.high_face } else { face.axis.low_face }
}

test "blocks that touch don't overlap, and blocks that share a tenth do" {
  side = Extent { low: 0, high: 100 }
  cube = Block { x: side, y: side, z: side }
  expect not cube.overlaps(Block { ..cube, y: Extent { low: 100, high: 200 } })
  expect cube.overlaps(Block { ..cube, y: Extent { low: 99, high: 200 } })
}
