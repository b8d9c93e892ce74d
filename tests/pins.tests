// Drills a box, and the sample design, for shelf pins.

import cabinet { Hole, Kit, Point }
import ./samples { answer, box, cupboard, cut, sample }

const pins = "pins l at right\npins r at left"

fn pinned_box() -> Text { "{box}\n{pins}" }

fn on_grid(grid: Str) -> Text { "drill grid {grid} dowel 8 edge 20 face 12\n{pinned_box()}" }

// Each row's part, face and distance from the front, and its holes' heights on that part.
fn rows(kit: Kit) -> List<(Text, List<Int>)> {
  kit.pin_holes.chunks_by(hole => (hole.part, hole.face, hole.center.z)).map(row => {
    name = "{kit.parts[row[0].part].name}.{row[0].face} at {row[0].center.z}"
    (name, row.map(hole => Int(hole.center.y)))
  })
}

fn lines(first: Int, last: Int, pitch: Int = 320) -> List<Int> {
  require (last - first) % pitch == 0

  List.filled_by((last - first) / pitch + 1, at => first + at * pitch)
}

// The box's four rows, if they all have holes at these heights.
fn box_rows(heights: List<Int>) -> List<(Text, List<Int>)> {
  ["l.right at 370", "l.right at 3630", "r.left at 370", "r.left at 3630"].map(
    name => ("{name}", copy heights)
  )
}

test "each named face gets two rows, which are measured from the finished part" {
  kit = cut(pinned_box())
  expect kit.pin_holes.size == 68 and rows(kit) == box_rows(lines(1010, 6130))
  expect kit.pin_holes.all(hole => hole.diameter == 50 and hole.depth == 80)
  expect [0, 17, 33, 34].map(at => kit.pin_holes[at].center) == [
    Point { x: 190, y: 1010, z: 370 },
    Point { x: 190, y: 1010, z: 3630 },
    Point { x: 190, y: 6130, z: 3630 },
    Point { x: 0, y: 1010, z: 370 },
  ]

  expect cut("{pinned_box()}\nedge l, r 2 at front, back, bottom, top").pin_holes == kit.pin_holes
}

test "a row stops 100 mm from the top, so a short part gets no holes" {
  (height, last) = each((7130, 6130), (7129, 5810), (2010, 1010))
  expect rows(cut(pinned_box(), height: height)) == box_rows(lines(1010, last))
  expect cut(pinned_box(), height: 2009).pin_holes.is_empty()
}

test "the rows follow the design's grid" {
  expect rows(cut(on_grid("32 from 36"))) == box_rows(lines(1000, 6120))
  expect rows(cut(on_grid("32 from 35.9"))) == box_rows(lines(1319, 6119))
  expect rows(cut(on_grid("50 from 0"))) == box_rows(lines(1000, 6000, 500))
  expect rows(cut(on_grid("32 from 200"))) == box_rows(lines(2000, 6160))
}

const divider = """
  flat bottom 19
  flush bottom with cabinet at bottom, front, back
  join bottom.left to l.right
  join bottom.right to r.left
  divider d 19 between l.right and r.left when over 800
  flush d with cabinet at back
  inset d 20 from cabinet at front
  join d.bottom to bottom.top
  join d.top to top.bottom
  pins d at right, left
  """

test "each divider gets its left face's rows and then its right's, on the cabinet's grid" {
  kit = cut("{box}\n{divider}", width: 20000)
  faces = ["d 1.left", "d 1.right", "d 2.left", "d 2.right"]
  expect kit.pin_holes.size == 120
  expect rows(kit)
    == faces.flat_map(face => [370, 3430].map(z => ("{face} at {z}", lines(1140, 5620))))
  expect cut("{box}\n{divider}").pin_holes.is_empty()
}

test "pin holes hold up no shelf of the design" {
  design = """
    {pinned_box()}
    shelf board 19 span 900
    flush board with cabinet at front, back
    inset board 293 from cabinet at bottom
    meet board.left with l.right
    meet board.right with r.left
    """

  expect answer(design, width: 5000) == "nothing holds board up"
}

test "a box whose pin holes could never be drilled is invalid" {
  line = each("pins top at left", "pins l at front", "pins l at right", "pins r at right, right")
  expect answer("{pinned_box()}\n{line}").starts_with("invalid, line 11: ")
}

test "a side has to be thicker than its pin holes are deep" {
  design = on_grid("32 from 37").replace("face 12", "face 6")
  expect answer(design.replace("r 19", "r 8"))
    == "invalid, line 10: a pin's hole would go through l"
  expect cut(design.replace("r 19", "r 8.1")).pin_holes.size == 68
}

fn without(heights: [Int], left_out: [Int]) -> List<Int> {
  heights.filter(height => not left_out.has(height))
}

test "a row skips a hinge's plate holes, and changes nothing else in the kit" {
  kit = cut("{sample()}\npins left_side at right")
  expect kit.hinges[0].upper_plate.center.y == 1210 and kit.hinges[1].lower_plate.center.y == 6010

  // The shelves' dowels are in the way too.
  expect rows(kit)[0] == ("left_side.right at 370", without(lines(1530, 5690), [2490, 4730]))
  expect Kit { ..kit, pin_holes: [] } == cut(sample())
}

test "a row carries on under the arms of an inset door, whose plate holes are further back" {
  expect rows(cut("{cupboard()}\n{pins}")) == box_rows(lines(1010, 6130))
}

test "a row skips a line where it would touch a dowel's hole, but not one that a shelf hides" {
  (inset, left_out) = each(("283.5", 2930), ("290", 2930), ("290.1", 0))
  kit = cut("""
    {pinned_box()}
    shelf board 19 span 900
    flush board with cabinet at front, back
    inset board {inset} from cabinet at bottom
    join board.left to l.right
    join board.right to r.left
    """)

  expect rows(kit)[0] == ("l.right at 370", without(lines(1010, 6130), [left_out]))
  expect rows(kit)[1] == ("l.right at 3630", lines(1010, 6130))
}

// The box with dividers of another thickness, and other pins lines.
fn divided_box(thickness: Str, pins_lines: Str) -> Text {
  "{box}\n{divider}".replace("d 19", "d {thickness}").replace("pins d at right, left", pins_lines)
}

test "a thin divider with pins in both faces has its right face's rows further in" {
  pins_lines = each("pins d at right, left", "pins d at left\npins d at right")
  kit = cut(divided_box(each("16", "8.2"), pins_lines), width: 20000)
  places = ["left at 370", "left at 3430", "right at 690", "right at 3110"]
  expect kit.pin_holes.size == 120
  expect rows(kit)
    == [1, 2].flat_map(number => places.map(place => ("d {number}.{place}", lines(1140, 5620))))
}

test "a right face's rows don't move on a thicker divider, or one with no pins on the left" {
  design = each(divided_box("16.1", "pins d at right, left"), divided_box("16", "pins d at right"))
  expect rows(cut(design, width: 12000)).filter(((name, _)) => name.contains("right"))
    == [370, 3430].map(z => ("d.right at {z}", lines(1140, 5620)))
}

// How far from the front the left side's rows are.
fn setbacks(depth: Int, strip: Str) -> List<Int> {
  design = "{box}\npins l at right\nedge l {strip} at front"
  cut(
    "drill grid 10 from 0 dowel 4 edge 20 face 12\n{design}",
    height: 2000,
    depth: depth,
  ).pin_holes.map(hole => Int(hole.center.z))
}

// A row needs board around it, and between it and the other row.
test setbacks {
  4000, "34.4" => [370, 3630]
  4000, "34.5" => [3630]
  791, "0.1"   => [370, 421]
  790, "0.1"   => [370]
  740, "0.1"   => [370]
  690, "0.1"   => [370]
  689, "0.1"   => [370, 319]
  397, "0.1"   => [370, 27]
  396, "0.1"   => [370]
  395, "0.1"   => []
  300, "0.1"   => []
}

// How far from the front the right face's rows are, in a thin side with pins in both faces.
fn staggered_setbacks(depth: Int) -> List<Int> {
  design = "{box.replace("r 19", "r 16")}\npins l at left, right"
  kit = cut("drill grid 10 from 0 dowel 4 edge 20 face 12\n{design}", height: 2000, depth: depth)
  kit.pin_holes.filter(hole => hole.face == :right).map(hole => Int(hole.center.z))
}

// In a shallow part, they can still meet each other or the left face's.
test staggered_setbacks {
  1431 => [690, 741]
  1430 => [690]
  1380 => [690]
  1111 => [690, 421]
  1110 => []
  1010 => []
  1009 => [690, 319]
  715  => []
}

test "a row takes every other line of a grid that's too fine for its holes" {
  (pitch, last, step) = each(("5.1", 6151, 51), ("5", 6200, 100))
  kit = cut(on_grid("{pitch} from 100").replace("dowel 8", "dowel 4"))
  expect rows(kit) == box_rows(lines(1000, last, step))
}
