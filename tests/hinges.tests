// Hangs the doors of the sample design and of a small cupboard.

import cabinet { Kit, Refusal }
import ./samples { answer, box, cupboard, cut, sample }

// The heights of a leaf's cups, from the cabinet's bottom.
fn cups(kit: Kit, leaf: Str = "door") -> List<Int> {
  kit.hinges
    .filter(hinge => kit.parts[hinge.cup.part].name == leaf)
    .map(hinge => kit.parts[hinge.cup.part].finished.y.low + hinge.cup.center.y)
}

// Where each leaf hangs, and its overlay.
fn mounts(kit: Kit) -> List<Text> {
  var described = kit.hinges.map(hinge => {
    (leaf, upright) = (kit.parts[hinge.cup.part], kit.parts[hinge.lower_plate.part])
    "{leaf.name} at {hinge.edge} on {upright.name}, {hinge.overlay}"
  })

  described.dedup()
  described
}

test "an overlaid door hangs at the edge that its line names" {
  (edge, cup_x, plate_x) = each(("left", 225, 190), ("right", 4745, 0))
  kit = cut(sample().replace("at left on", "at {edge} on"), depth: 4200)
  expect mounts(kit) == ["door at {edge} on {edge}_side, 175"]

  holes = kit.hinges.flat_map(hinge => [hinge.cup, hinge.lower_plate, hinge.upper_plate])
  expect holes.map(
    hole => "{hole.diameter} x {hole.depth} at {hole.center.x}, {hole.center.y}, {hole.center.z}"
  )
    == [
      "350 x 130 at {cup_x}, 1035, 190",
      "50 x 80 at {plate_x}, 890, 370",
      "50 x 80 at {plate_x}, 1210, 370",
      "350 x 130 at {cup_x}, 6155, 190",
      "50 x 80 at {plate_x}, 6010, 370",
      "50 x 80 at {plate_x}, 6330, 370",
    ]
}

test "a leaf with no upright at its first edge hangs at the other" {
  kit = cut(sample(), 16000, 11000, 4200)
  expect kit.hinges.size == 12 and cups(kit, "door {each(1..=4)}") == [1050, 5530, 10010]
  expect mounts(kit) == [
    "door 1 at left on left_side, 175",
    "door 2 at right on divider, 80",
    "door 3 at left on divider, 80",
    "door 4 at right on right_side, 175",
  ]
}

test "plates on the two sides of a divider take different lines if their holes would meet" {
  (thickness, third) = each(("16.1", [1050, 5530, 10010]), ("16", [1690, 4890, 9370]))
  kit = cut(sample().replace("divider 19", "divider {thickness}"), 16000, 11000, 4200)
  expect cups(kit, "door 3") == third
  expect cups(kit, "door {each(1, 2, 4)}") == [1050, 5530, 10010]
}

fn sample_cups(height: Int) -> List<Int> { cups(cut(sample(), 5000, height, 4200)) }

test sample_cups {
  9030  => [1050, 8090]
  9031  => [1050, 4570, 8090]
  16030 => [1050, 8090, 15130]
  16031 => [1050, 5850, 10010, 15130]
  20030 => [1050, 7130, 12890, 18970]
  20031 => [1050, 5530, 10010, 14490, 18970]
}

test "shelves that are too close together leave no room for hinges" {
  expect sample_cups(3000) fails Refusal(refusal)
    and "{refusal}" == "there's no room for 2 hinges from door onto left_side"
}

test "a leaf only hangs on an upright that its line names" {
  design = sample().replace("left_side, divider, right_side", "left_side, right_side")
  expect mounts(cut(design, 12000, 7200, 4200))
    == ["door 1 at left on left_side, 175", "door 2 at right on right_side, 175"]
  expect cut(design, 16000, 7200, 4200) fails :nothing_to_hang_on("door 2")
}

test "an upright's front can be 5 mm behind the leaf, and no more" {
  expect cut(sample().replace("gap 1 ", "gap 5 "), depth: 4200).hinges.size == 2
  expect cut(sample().replace("gap 1 ", "gap 5.1 "), depth: 4200) fails :nothing_to_hang_on("door")
}

test "one of a leaf's edges has to be within 5 mm of an upright" {
  apart = cupboard().replace("gap 3", "gap 5.1")
  face = each("l.right", "door.right")
  expect answer(apart) == "door has nothing to hang on"
  expect answer(apart.replace("5.1 between {face}", "5 between {face}")) == "4 parts, 6 dowels"
}

fn mounts_with_gap(gap: Str) -> List<Text> {
  mounts(cut(cupboard().replace("gap 3 between l.right", "gap {gap} between l.right")))
}

test mounts_with_gap {
  "0.5" => ["door at left on l, -5"]
  "3"   => ["door at left on l, -30"]
  "5"   => ["door at left on l, -50"]
  "5.1" => ["door at right on r, -30"]
}

// The box as two carcasses, whose sides m1 and m2 meet in its middle. They're declared as given.
fn side_by_side(sides: Str) -> Text {
  """
    {box}
    upright {sides} 19
    flush m1, m2 with cabinet at bottom, back
    inset m1, m2 20 from cabinet at front
    join m1.top, m2.top to top.bottom
    space m1 between l.right and r.left
    meet m1.right with m2.left
    facing door 19
    flush door with cabinet at front, bottom
    """
}

test "a door hangs on its own carcass's side, whichever is declared first" {
  (edge, side, gap) =
    each(("left", "m2", "door.right and r.left"), ("right", "m1", "l.right and door.left"))
  design = """
    {side_by_side(each("m1, m2", "m2, m1"))}
    inset door 1.5 from {side} at {edge}, top
    gap 3 between {gap}
    hinge door at {edge} on m1, m2
    """

  kit = cut(design, width: 8000)
  expect mounts(kit) == ["door at {edge} on {side}, 175"] and cups(kit) == [850, 5970]
}

test "of two uprights that give the same overlay, a leaf takes the first in the kit" {
  (first, second) = each(("l", "upper"), ("upper", "l"))
  design = """
    upright {first}, {second} 19
    facing door 19
    flush l, upper with cabinet at left, back
    flush l with cabinet at bottom
    flush upper with cabinet at top
    size l height 360
    meet l.top with upper.bottom
    flush door with cabinet at left, right, bottom, top, front
    meet l.front, upper.front with door.back
    hinge door at left on l, upper
    """

  expect answer(design) == "there's no room for 2 hinges from door onto {first}"
}

// A door that covers a tall upright, and a thicker stub on top of it.
const stubbed = """
  upright l 19
  upright stub 25
  facing door 19
  flush l, stub with cabinet at left, back
  flush l with cabinet at bottom
  flush stub with cabinet at top
  size stub height 40
  meet l.top with stub.bottom
  flush door with cabinet at left, right, bottom, top, front
  meet l.front, stub.front with door.back
  hinge door at left on l, stub
  """

test "the greatest overlay wins, even if that upright is too short for the hinges" {
  expect answer(stubbed, width: 5000) == "there's no room for 2 hinges from door onto stub"

  kit = cut(each(stubbed.replace("on l, stub", "on l"), stubbed.replace("stub 25", "stub 19")))
  expect mounts(kit) == ["door at left on l, 190"] and cups(kit) == [850, 6290]
}

test "an inset door's plates are set back from the door, and follow the grid" {
  kit = cut(cupboard())
  expect cups(kit) == [850, 5970]
  expect kit.hinges.all(
    hinge => hinge.lower_plate.center.z == 560 and hinge.upper_plate.center.z == 560
  )
}

test "a low leaf's cups aim for a quarter of its height from each end" {
  expect cups(cut(cupboard(), height: 2000)) == [530, 1490]
}

test "a hinge takes the lower of two places that are as near its aim" {
  expect cups(cut("drill grid 32 from 36 dowel 8 edge 20 face 12\n{cupboard()}")) == [840, 5960]
}

test "a hinge can be 100 mm from its aim, and no more" {
  design = "drill grid 32 from 184 dowel 8 edge 20 face 12\n{cupboard()}"
  expect cups(cut(design)) == [2000, 5840]
  expect answer(design.replace("184", "184.1")) == "there's no room for 2 hinges from door onto l"
}

test "a hinge moves if its arm would overlap a shelf" {
  design = """
    {cupboard()}
    shelf board 19 span 900
    flush board with cabinet at back
    inset board 98.9 from cabinet at front
    inset board 100 from cabinet at bottom
    join board.left to l.right
    join board.right to r.left
    """

  expect cups(cut(design)) == [530, 5970]
  expect cups(cut(design.replace("98.9", "99"))) == [850, 5970]
}

test "a leaf's width has no limit, and doesn't add hinges" {
  kit = cut(sample().replace("\nsplit door", "\n# split door"), 50000, 7200, 4200)
  doors = kit.parts.filter(part => part.panel == "door")
  expect doors.map(door => Int(door.finished.x.length())) == [49970]
  expect mounts(kit) == ["door at left on left_side, 175"] and kit.hinges.size == 2
}

const backless_cupboard: [u8] = embed "../test/cupboard.cabinet"

test "an arm can reach out of the back of a shallow cupboard" {
  kit = cut(backless_cupboard.utf8_lossy(), depth: 900)
  expect kit.parts.size == 4 and kit.dowels.size == 4 and cups(kit) == [850, 5970]
}

test "a cup can't break into a strip, though any other reason to refuse comes first" {
  edged = "{cupboard()}\nedge door 5 at left"
  expect cups(cut("{cupboard()}\nedge door 4.9 at left")) == [850, 5970]
  expect answer(edged, width: 5000) == "there's no room for 2 hinges from door onto l"
  expect answer(edged, width: 10000) == "top would span 962 mm, and may only span 900 mm"
}

test "a cupboard whose hinges could never be drilled is invalid" {
  (design, gap, join) =
    (cupboard(), "gap 3 between l.right and door.left", "join door.left to l.right")
  expect cups(cut(design.replace("door 19", "door 13.1"))) == [850, 5970]

  invalid = each(
    design.replace("door 19", "door 13"),
    design.replace("on l, r", "on top"),
    "{design}\nhinge top at left on l",
    "{design}\nhinge door at right on r",
    design.replace(gap, join),
    "{design.replace(gap, "")}\n{join}",
    "drill grid 25 from 37 dowel 8 edge 20 face 12\n{design}",
  )
  expect answer(invalid).starts_with("invalid, ")
}
