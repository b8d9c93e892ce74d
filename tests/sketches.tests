// Makes up cabinets with dividers, splits, strips, joints and shelves. They're only a few
// centimeters wide, so that faces, gaps and holes often fall on the same tenth of a millimeter.
// Those with hinges have to be larger, so their lengths are drawn from close to each rule's limit.

import cabinet { Drilling, Face, Order }
import random

// Where the left, right, bottom, top, front and back are. Axis n has faces 2n and 2n + 1.
pub type Faces = [Int; 6]

pub type Cut = at(Text, Int) | joined(Text) | over(Text, Int) | wider_than(Int, Int)

// A divider's left and right are the ends of its opening.
pub data Board {
  name: Text,
  across: Int,
  thickness: Int,
  faces: Faces,
  strips: [Int; 6] = [0; 6],
  widest_bay: Int? = none,
  span: Int? = none,
  cuts: List<Cut> = [],
  // The edge to try first, and the boards that may carry it.
  hinging: (Int, List<Text>)? = none,
  pin_faces: List<Int> = [],
}

pub data Join { board: Text, face: Int, into: Text }

pub data Sketch { order: Order, drilling: Drilling, boards: List<Board>, joins: List<Join> }

pub fn Sketch.board_named(self, name: Str) -> edit Board {
  @boards.first_where(board => board.name == name) else panic("it's drawn")
}

fn between(edit rng: random.Rng, low: Int, high: Int) -> Int {
  low + Int(rng.below(high - low + 1))
}

fn one_in(edit rng: random.Rng, count: Int) -> Bool { rng.below(count) == 0 }

fn board(name: Str, across: Int, faces: Faces) -> Board {
  Board { name, across, thickness: faces[2 * across + 1] - faces[2 * across], faces }
}

fn draw_divider(edit rng: random.Rng, name: Str, faces: Faces) -> Board {
  thickness = between(edit rng, 9, 16)
  Board { name, across: 0, thickness, faces, widest_bay: between(edit rng, 12, 150) }
}

fn draw_cut(edit rng: random.Rng) -> Cut {
  divider = if one_in(edit rng, 2) { "lower" } else { "upper" }
  gap = between(edit rng, 0, if one_in(edit rng, 4) { 24 } else { 3 })
  match between(edit rng, 0, 2) {
    0 => :at(divider, gap)
    1 => :over(divider, gap)
    else => :wider_than(between(edit rng, 10, 200), gap)
  }
}

fn draw_drilling(edit rng: random.Rng) -> Drilling {
  diameter = between(edit rng, 1, 6)
  Drilling {
    pitch: diameter + between(edit rng, 2, 9),
    first_line: between(edit rng, 0, 30),
    diameter,
    edge_depth: between(edit rng, 1, 12),
    face_depth: between(edit rng, 1, 8),
  }
}

// Some of the joints that the boards could have, in any order.
fn draw_joins(edit rng: random.Rng, is_through: Bool, is_hanging: Bool) -> List<Join> {
  var joins = List<Join>()
  for board in ["bottom", "middle", "top", "back"] {
    joins.push(Join { board, face: 0, into: "left_side" })
    joins.push(Join { board, face: 1, into: "right_side" })
  }

  for board in ["bottom", "middle", "lower", "upper"] {
    joins.push(Join { board, face: 5, into: "back" })
  }

  if not is_hanging { joins.push(Join { board: "lower", face: 2, into: "bottom" }) }
  joins.push(Join { board: "upper", face: 2, into: "middle" })
  joins.push(Join { board: "upper", face: 3, into: "top" })
  if not is_through { joins.push(Join { board: "lower", face: 3, into: "middle" }) }

  rng.shuffle(edit joins)
  joins.truncate(between(edit rng, 0, joins.size))
  joins
}

// A carcass with a door, a back and a middle shelf. The `upper` dividers stand on that shelf, and
// the `lower` ones are under it, or else pass through it. They may stop short of the bottom.
pub fn draw_sketch(edit rng: random.Rng) -> Sketch {
  (width, depth) = (between(edit rng, 60, 400), between(edit rng, 70, 180))
  (height, thickness) = (between(edit rng, 120, 160), between(edit rng, 9, 13))
  (left, right, front, back) = (thickness, width - between(edit rng, 9, 13), 10, depth - thickness)
  (floor, under, over, ceiling) = (thickness, 50, between(edit rng, 59, 63), height - thickness)
  (is_through, is_hanging) = (one_in(edit rng, 2), one_in(edit rng, 3))
  lower_bottom = if is_hanging { floor + between(edit rng, 1, 3) } else { floor }
  lower_top = if is_through { over } else { under }
  (door_left, door_right) = (between(edit rng, 0, 30), width - between(edit rng, 0, 29))
  (lower_front, middle_front) = (between(edit rng, front, 50), between(edit rng, front, 20))

  var boards: List<Board> = [
    board("left_side", 0, [0, left, 0, height, front, depth]),
    board("right_side", 0, [right, width, 0, height, front, depth]),
    board("bottom", 1, [left, right, 0, floor, front, back]),
    draw_divider(edit rng, "lower", [left, right, lower_bottom, lower_top, lower_front, back]),
    board("middle", 1, [left, right, under, over, middle_front, back]),
    board("top", 1, [left, right, ceiling, height, front, back]),
    board("back", 2, [left, right, 0, height, back, depth]),
    board("door", 2, [door_left, door_right, 1, height - 2, 0, 9]),
    draw_divider(edit rng, "upper", [left, right, over, ceiling, front, back]),
  ]

  for edit each in boards {
    for face in 0..6 {
      if face / 2 != each.across and one_in(edit rng, 4) {
        each.strips[face] = between(edit rng, 1, 3)
      }
    }

    if each.across == 0 { continue }
    if each.across == 1 and one_in(edit rng, 4) { each.span = between(edit rng, 20, 400) }
    while each.cuts.size < 3 and one_in(edit rng, if each.name == "door" { 2 } else { 5 }) {
      each.cuts.push(draw_cut(edit rng))
    }

    if each.name == "middle" and is_through and not one_in(edit rng, 10) {
      each.cuts.push(if one_in(edit rng, 4) { :at("lower", 0) } else { :joined("lower") })
    } else if one_in(edit rng, 50) {
      each.cuts.push(:joined("upper"))
    }
  }

  (drilling, joins) = (draw_drilling(edit rng), draw_joins(edit rng, is_through, is_hanging))
  var sketch = Sketch { order: Order { width, height, depth }, drilling, boards, joins }
  if not is_through and one_in(edit rng, 4) { sketch.loosen_middle(edit rng) }
  sketch
}

// Makes the middle a shelf with no joints, whose pieces just lie on the `lower` dividers.
fn Sketch.loosen_middle(edit self, edit rng: random.Rng) {
  edit middle = @board_named("middle")
  middle.span = between(edit rng, 100, 400)
  middle.cuts = [:wider_than(between(edit rng, 60, 200), between(edit rng, 0, 3))]
  @joins.retain(join => join.board != "middle" and join.into != "middle")
}

// The first carcass, with a top that's a split shelf. Its pieces lie on the `upper` dividers.
pub fn draw_seamed_sketch(edit rng: random.Rng) -> Sketch {
  var sketch = draw_sketch(edit rng)
  edit top = sketch.board_named("top")
  top.span = 400
  top.cuts = [draw_cut(edit rng)]
  sketch.joins.retain(join => join.into != "top")
  sketch
}

fn one_of(edit rng: random.Rng, choices: [Int]) -> Int { choices[rng.below(choices.size)] }

// One of some lengths, or now and then a tenth more or less.
fn around(edit rng: random.Rng, choices: [Int]) -> Int {
  one_of(edit rng, choices) + one_of(edit rng, [-1, 0, 0, 0, 1])
}

// A carcass with two hinged panels, one above the other, which are either inset or overlaid.
pub fn draw_hinged_sketch(edit rng: random.Rng) -> Sketch {
  (width, depth) = (between(edit rng, 1000, 4000), between(edit rng, 1600, 2500))
  seam = if one_in(edit rng, 4) {
    around(edit rng, [9000, 16000, 20000])
  } else {
    10 * between(edit rng, 120, 500)
  }

  height = seam + between(edit rng, 1500, 4500)
  (left, right) = (around(edit rng, [160, 190]), width - around(edit rng, [160, 190]))
  (is_inset, door_back) = (one_in(edit rng, 2), one_of(edit rng, [131, 190]))
  front = if is_inset { 0 } else { door_back + around(edit rng, [1, 10, 50]) }
  under = if one_in(edit rng, 2) {
    seam - around(edit rng, [0, 100, 190])
  } else {
    between(edit rng, 300, height - 500)
  }

  shelf_front = door_back + around(edit rng, [1, 100, 800])

  divider = Board {
    ..board("lower", 0, [left, right, 0, under, front, depth]),
    thickness: around(edit rng, [160, 190]),
    widest_bay: between(edit rng, 900, 4000),
  }

  var boards: List<Board> = [
    board("left_side", 0, [0, left, 0, height, front, depth]),
    board("right_side", 0, [right, width, 0, height, front, depth]),
    board("middle", 1, [left, right, under, under + 190, shelf_front, depth]),
    divider,
    Board { ..divider, name: "upper", faces: [left, right, under + 190, height, front, depth] },
  ]

  if one_in(edit rng, 8) { boards[2].span = 2000 }
  if one_in(edit rng, 8) { boards[rng.below(2)].strips[4] = around(edit rng, [20, 345]) }
  for (name, bottom, top) in [("door", 0, seam), ("flap", seam, height)] {
    gaps: List<Int> = if is_inset { [1, 30, 50] } else { [-160, -100, 0, 50] }
    (from, to) = (left + around(edit rng, gaps), right - around(edit rng, gaps))
    faces = [max(from, 0), min(to, width), bottom, top, 0, door_back]
    boards.push(draw_hinged_panel(edit rng, name, faces, is_inset))
  }

  rng.shuffle(edit boards[2..])
  first_line = around(edit rng, [10, 200, 250, 360, 1200])
  edge_depth = one_of(edit rng, [200, 200, 1000])
  drilling = Drilling { pitch: 320, first_line, diameter: 80, edge_depth, face_depth: 120 }
  var joins: List<Join> = [
    Join { board: "middle", face: 0, into: "left_side" },
    Join { board: "middle", face: 1, into: "right_side" },
  ]

  if one_in(edit rng, 2) { joins.push(Join { board: "upper", face: 2, into: "middle" }) }
  Sketch { order: Order { width, height, depth }, drilling, boards, joins }
}

fn draw_hinged_panel(edit rng: random.Rng, name: Str, faces: Faces, is_inset: Bool) -> Board {
  var panel = board(name, 2, faces)
  gap = around(edit rng, [30, 30, 50, 100])
  panel.cuts.push(if is_inset { :at("lower", gap) } else { :over("lower", gap) })
  if one_in(edit rng, 3) {
    panel.cuts.push(:wider_than(between(edit rng, 700, 2500), 30))
  }

  if one_in(edit rng, 3) { panel.strips[rng.below(4)] = around(edit rng, [20, 49]) }

  var uprights: List<Text> = ["left_side", "right_side", "lower", "upper"]
  rng.shuffle(edit uprights)
  uprights.truncate(between(edit rng, 3, 4))
  panel.hinging = (between(edit rng, 0, 1), uprights)
  panel
}

// Stands another carcass's side against each of the hinged carcass's own, before or after it
// in the kit, and returns their names.
pub fn Sketch.add_neighbors(edit self, edit rng: random.Rng) -> List<Text> {
  thickness = around(edit rng, [160, 190])
  for edit each in @boards {
    for face in 0..2 { each.faces[face] += thickness }
  }

  @order.width += 2 * thickness
  [_, _, bottom, top, front, back] = @boards[0].faces
  neighbors = [("left_neighbor", 0), ("right_neighbor", @order.width - thickness)]
  for (name, left) in neighbors {
    neighbor = board(name, 0, [left, left + thickness, bottom, top, front, back])
    @boards.insert(between(edit rng, 0, 2), neighbor)
  }

  neighbors.map(((name, _)) => "{name}")
}

// The hinged carcass, with pins in some of its uprights' faces. Half go without the hinges, so that
// they can have another grid, and shallower dividers.
pub fn draw_pinned_sketch(edit rng: random.Rng) -> Sketch {
  var sketch = draw_hinged_sketch(edit rng)
  if one_in(edit rng, 2) {
    pitch = around(edit rng, [25, 50, 250, 320])
    sketch.drilling = Drilling { ..sketch.drilling, pitch, diameter: min(pitch - 2, 80) }
    for edit each in sketch.boards {
      each.hinging = none
      if each.name == "lower" {
        each.faces[4] =
          each.faces[5] - around(edit rng, [300, 395, 690, 715, 740, 790, 1010, 1060, 1110, 1380])
      }
    }
  }

  for edit each in sketch.boards {
    if each.across != 0 { continue }
    each.pin_faces = [0, 1].filter(_ => not one_in(edit rng, 3))
    rng.shuffle(edit each.pin_faces)
    if one_in(edit rng, 16) { each.strips[5] = around(edit rng, [20, 345]) }
    if one_in(edit rng, 16) {
      each.strips[between(edit rng, 2, 3)] = around(edit rng, [975, 1200])
    }
  }

  sketch
}

fn mm(tenths: Int) -> Text { "{tenths / 10}.{tenths % 10}" }

fn declaration(board: Board) -> Text {
  named = "{board.name} {mm(board.thickness)}"
  if board.widest_bay is some(widest) {
    return "divider {named} between left_side.right and right_side.left when over {mm(widest)}"
  }

  if board.span is some(span) { return "shelf {named} span {mm(span)}" }
  "{["upright", "flat", "facing"][board.across]} {named}"
}

// The sketch as a design. Each face is simply inset from the cabinet, since stacks.tests is about
// solving relationships.
pub fn Sketch.design(self) -> Text {
  size = [@order.width, @order.height, @order.depth]
  Drilling { pitch, first_line, diameter, edge_depth, face_depth } = @drilling
  holes = "dowel {mm(diameter)} edge {mm(edge_depth)} face {mm(face_depth)}"
  var lines: List<Text> = ["drill grid {mm(pitch)} from {mm(first_line)} {holes}"]
  for board in @boards { lines.push(declaration(board)) }
  for join in @joins {
    (edge, face) = (Face.all[join.face], Face.all[join.face ^ 1])
    lines.push("join {join.board}.{edge} to {join.into}.{face}")
  }

  for board in @boards {
    for at, face in Face.all {
      if board.strips[at] > 0 {
        lines.push("edge {board.name} {mm(board.strips[at])} at {face}")
      }

      if board.widest_bay is not none and at < 2 { continue }
      inset = if at % 2 == 0 { board.faces[at] } else { size[at / 2] - board.faces[at] }
      lines.push("inset {board.name} {mm(inset)} from cabinet at {face}")
    }

    if board.hinging is some((edge, uprights)) {
      lines.push("hinge {board.name} at {Face.all[edge]} on {uprights.join(", ")}")
    }

    for face in board.pin_faces { lines.push("pins {board.name} at {Face.all[face]}") }

    for cut in board.cuts {
      lines.push(match cut {
        :at(divider, gap) => "split {board.name} at {divider} gap {mm(gap)}"
        :joined(divider) => "split {board.name} at {divider} joined"
        :over(divider, gap) => "split {board.name} over {divider} gap {mm(gap)}"
        :wider_than(widest, gap) => "split {board.name} wider than {mm(widest)} gap {mm(gap)}"
      })
    }
  }

  lines.join("\n")
}
