// Builds made-up cabinets in a slow, plain way, from what README.md and NOTES.md say. It uses none
// of the library's code, so that one slip can't change both. workshop.tests compares the two.

import cabinet { CrampedLeaf, Drilling, Face, LongSpan, Pair, Refusal, ShelfEnd }
import ./sketches { Board, Cut, Faces, Join, Sketch }

// A part. `cut` is its length, width and thickness, and a strip is its face, length and thickness.
pub data Piece {
  name: Text,
  panel: Text,
  across: Int,
  finished: Faces,
  blank: Faces,
  cut: [Int; 3],
  strips: List<(Int, Int, Int)>,
}

// A hole, whose center is measured from its piece's corner.
pub data Bore { piece: Int, face: Int, center: [Int; 3], diameter: Int, depth: Int, box: Faces }

// A hinge. Its holes are the cup, and then the plate's from the lower up.
pub data Fitting { holes: [Bore; 3], edge: Int, overlay: Int }

// Each dowel is the hole in an edge, and then the one in a broad face. The pin holes come last.
pub type Outcome = built(List<Piece>, List<[Bore; 2]>, List<Fitting>, List<Bore>) | refused(Refusal)

// Adds pieces until they're narrow enough, and deals the length out a tenth at a time.
fn equal_pieces(low: Int, high: Int, gap: Int, widest: Int, name: Str) -> List<(Int, Int)> {
  var count = 1
  while high - low - (count - 1) * gap > count * widest { count += 1 }

  var widths = List.filled(count, 0)
  for tenth in 0..high - low - (count - 1) * gap { widths[tenth % count] += 1 }
  if widths.has(0) { fail Refusal.too_small(name) }

  var pieces = List<(Int, Int)>(), start = low
  for width in widths {
    pieces.push((start, start + width))
    start += width + gap
  }

  pieces
}

fn dividers(sketch: Sketch, name: Str) -> List<(Int, Int)> {
  board = sketch.board_named(name)
  widest = board.widest_bay else panic("it's a divider")
  bays = equal_pieces(board.faces[0], board.faces[1], board.thickness, widest, name)
  bays[1..].map(((start, _)) => (start - board.thickness, start))
}

// Saws one stretch out of whichever piece it falls in.
fn saw(pieces: [(Int, Int)], from: Int, to: Int, name: Str) -> List<(Int, Int)> {
  var left = List<(Int, Int)>()
  for (low, high) in pieces {
    if to <= low or high <= from {
      left.push((low, high))
    } else if low < from and to < high {
      left.extend([(low, from), (to, high)])
    } else {
      fail Refusal.too_small(name)
    }
  }

  left
}

fn after_cut(pieces: [(Int, Int)], cut: Cut, sketch: Sketch, name: Str) -> List<(Int, Int)> {
  var left = copy pieces
  match cut {
    :at(divider, gap) => for (low, high) in dividers(sketch, divider) {
      left = saw(left, low - gap, high + gap, name)
    }
    :joined(divider) => for (low, high) in dividers(sketch, divider) {
      left = saw(left, low, high, name)
    }
    :over(divider, gap) => for (low, high) in dividers(sketch, divider) {
      var from = low - gap
      while (from + 1) - low <= high - (from + 1 + gap) { from += 1 }
      left = saw(left, from, from + gap, name)
    }
    :wider_than(widest, gap) => {
      left.clear()
      for (low, high) in pieces { left.append(equal_pieces(low, high, gap, widest, name)) }
    }
  }

  left
}

fn piece_of(board: Board, name: Str, finished: Faces) -> Piece {
  var blank = finished
  for face in 0..6 { blank[face] += [1, -1][face % 2] * board.strips[face] }
  (x, y, z) = (blank[1] - blank[0], blank[3] - blank[2], blank[5] - blank[4])
  if x <= 0 or y <= 0 or z <= 0 { fail Refusal.too_small(name) }

  // Front and back strips run their whole edge, and left and right ones stop at them.
  whole_height = finished[3] - finished[2]
  lengths = match board.across {
    0 => [0, z, whole_height]
    1 => [z, 0, finished[1] - finished[0]]
    else => [whole_height, x, 0]
  }

  faces = [4, 5, 0, 1, 2, 3].filter(face => board.strips[face] > 0)
  strips = faces.map(face => (face, lengths[face / 2], board.strips[face]))
  cut = [[y, z, x], [x, z, y], [y, x, z]][board.across]
  Piece { name, panel: board.name, across: board.across, finished, blank, cut, strips }
}

fn pieces_for(sketch: Sketch) -> List<Piece> {
  var pieces = List<Piece>()
  for board in sketch.boards {
    var stretches: List<(Int, Int)> = [(board.faces[0], board.faces[1])]
    if board.widest_bay is not none { stretches = dividers(sketch, board.name) }
    for cut in board.cuts { stretches = after_cut(stretches, cut, sketch, board.name) }
    for at, (low, high) in stretches {
      name = if stretches.size == 1 { board.name } else { "{board.name} {at + 1}" }
      finished = [low, high, board.faces[2], board.faces[3], board.faces[4], board.faces[5]]
      pieces.push(piece_of(board, name, finished))
    }
  }

  pieces
}

// How much of one axis two boxes share. It's 0 if they touch, and negative if they're apart.
fn shared(a: Faces, b: Faces, axis: Int) -> Int {
  min(a[2 * axis + 1], b[2 * axis + 1]) - max(a[2 * axis], b[2 * axis])
}

fn check_overlaps(pieces: [Piece]) {
  for at, piece in pieces {
    for earlier in pieces[..at] {
      if [0, 1, 2].all(axis => shared(earlier.finished, piece.finished, axis) > 0) {
        fail Refusal.overlap(Pair { first: earlier.name, second: piece.name })
      }
    }
  }
}

// Why two pieces can't be joined. They only touch if what they share is more than a line.
fn joint_refusal(board: Piece, receiver: Piece) -> Refusal {
  pair = Pair { first: board.name, second: receiver.name }
  sizes = [0, 1, 2].map(axis => shared(board.finished, receiver.finished, axis)).sorted()
  if sizes[0] >= 0 and sizes[1] > 0 { :loose_joint(pair) } else { :not_touching(pair) }
}

// The pairs of pieces that a joint has to hold together.
fn pairs_for(join: Join, pieces: [Piece]) -> List<(Int, Int)> {
  indexes = List.filled_by(pieces.size, at => Int(at))
  boards = indexes.filter(at => pieces[at].panel == join.board)
  receivers = indexes.filter(at => pieces[at].panel == join.into)

  // A divider can't stand in a gap between two of the pieces, unless it's touched.
  for receiver in receivers {
    plane = pieces[receiver].finished[join.face ^ 1]
    for at in 1..boards.size {
      (left, right) = (pieces[boards[at - 1]], pieces[boards[at]])
      (from, to) = (left.finished[1], right.finished[0])
      if join.face == 0 and from < plane < to { fail joint_refusal(right, pieces[receiver]) }
      if join.face == 1 and from < plane < to { fail joint_refusal(left, pieces[receiver]) }
    }
  }

  var pairs = List<(Int, Int)>()
  others = [0, 1, 2].filter(axis => axis != join.face / 2)
  for board in boards {
    box = pieces[board].finished
    level = receivers.filter(at => pieces[at].finished[join.face ^ 1] == box[join.face])
    touched = level.filter(at => others.all(axis => shared(box, pieces[at].finished, axis) > 0))
    if level.size > 0 and touched.size == 0 { fail joint_refusal(pieces[board], pieces[level[0]]) }
    for receiver in touched { pairs.push((board, receiver)) }
  }

  pairs
}

// The hole that opens at a point of the cabinet, if it's half in the board and doesn't break out.
fn bore(pieces: [Piece], piece: Int, face: Int, at: [Int; 3], diameter: Int, depth: Int) -> Bore? {
  (finished, blank) = (pieces[piece].finished, pieces[piece].blank)
  var box = [0; 6]
  for side in 0..6 {
    reach = if side == face { 0 } else if side == face ^ 1 { depth } else { diameter.ceil_div(2) }
    box[side] = at[side / 2] + [-1, 1][side % 2] * reach
    wood = [1, -1][side % 2] * (box[side] - blank[side])
    if side != face and wood <= 0 { return none }
  }

  if 2 * shared(box, blank, face / 2) < depth { return none }

  center = [at[0] - finished[0], at[1] - finished[2], at[2] - finished[4]]
  Bore { piece, face, center, diameter, depth, box }
}

fn meet(a: Bore, b: Bore) -> Bool {
  a.piece == b.piece and [0, 1, 2].all(axis => shared(a.box, b.box, axis) >= 0)
}

// Tries every line of the grid.
fn free_places(
  pair: (Int, Int),
  face: Int,
  pieces: [Piece],
  drilling: Drilling,
  drilled: [[Bore; 2]],
) -> List<[Bore; 2]> {
  Drilling { pitch, first_line, diameter, edge_depth, face_depth } = drilling
  (board, receiver) = (pieces[pair.0], pieces[pair.1])
  row = 3 - board.across - face / 2
  var free = List<[Bore; 2]>(), line = first_line - pitch
  while line < board.finished[2 * row + 1] {
    line += pitch
    ends = [board.blank, receiver.blank]
    if ends.any(box => min(line - box[2 * row], box[2 * row + 1] - line) < diameter) { continue }

    var at = [line; 3]
    at[board.across] = board.finished[2 * board.across] + board.cut[2] / 2
    at[face / 2] = board.finished[face]
    in_edge = bore(pieces, pair.0, face, at, diameter, edge_depth) else continue
    in_face = bore(pieces, pair.1, face ^ 1, at, diameter, face_depth) else continue
    if drilled.any(dowel => dowel.any(hole => meet(hole, in_edge) or meet(hole, in_face))) {
      continue
    }

    free.push([in_edge, in_face])
  }

  free
}

fn dowels_for(sketch: Sketch, pieces: [Piece]) -> List<[Bore; 2]> {
  var joins = copy sketch.joins, dowels = List<[Bore; 2]>()
  for board in sketch.boards {
    for cut in board.cuts {
      :joined(into) = cut else continue
      for face in 0..2 { joins.push(Join { board: board.name, face, into }) }
    }
  }

  for join in joins {
    for pair in pairs_for(join, pieces) {
      free = free_places(pair, join.face, pieces, sketch.drilling, dowels)
      if free.size < 2 { fail joint_refusal(pieces[pair.0], pieces[pair.1]) }

      var steps = 1
      while 8 * steps < free.size - 1 { steps += 1 }
      for step in 0..=steps { dowels.push(free[(free.size - 1) * step / steps]) }
    }
  }

  dowels
}

// The pieces that a shelf lies on, and then those that its ends are doweled to.
fn supports_for(shelf: Int, pieces: [Piece], dowels: [[Bore; 2]]) -> List<Int> {
  box = pieces[shelf].finished
  var supports = List<Int>()
  for at, other in pieces {
    under = other.finished
    is_under = other.across == 0 and under[3] == box[2] and shared(under, box, 0) > 0
    if is_under and 2 * under[4] < box[4] + box[5] < 2 * under[5] { supports.push(at) }
  }

  ends = dowels.filter(dowel => dowel[0].piece == shelf and dowel[0].face < 2)
  supports + ends.map(dowel => dowel[1].piece)
}

// Walks along a shelf in half tenths. Its span is twice the furthest that it gets from a support.
fn span_of(shelf: Piece, supports: [Int], pieces: [Piece]) -> Int? {
  boxes = supports.map(at => pieces[at].finished)
  var span = 0
  for point in 2 * shelf.finished[0]..=2 * shelf.finished[1] {
    distances = boxes.map(box => max(2 * box[0] - point, point - 2 * box[1]))
    span = max(span, try distances.min())
  }

  span
}

fn allowed_span(piece: Piece, sketch: Sketch) -> Int? { sketch.board_named(piece.panel).span }

fn check_spans(sketch: Sketch, pieces: [Piece], dowels: [[Bore; 2]]) {
  for at, piece in pieces {
    allowed = allowed_span(piece, sketch) else continue
    span = span_of(piece, supports_for(at, pieces, dowels), pieces)
      else fail Refusal.unsupported(piece.name)
    if span > allowed {
      fail Refusal.long_span(LongSpan { shelf: piece.name, span, allowed })
    }
  }
}

// Puts the cabinet up from the floor, which a sketch's sides stand on, adding whatever would stay.
fn put_up(
  sketch: Sketch,
  pieces: [Piece],
  dowels: [[Bore; 2]],
  without: Int? = none,
) -> List<Bool> {
  var is_up = List.filled(pieces.size, false), was_up = List<Bool>()
  while is_up != was_up {
    was_up = is_up
    for at, piece in pieces {
      if is_up[at] or at == without { continue }
      if allowed_span(piece, sketch) is some(allowed) {
        supports = supports_for(at, pieces, dowels).filter(other => was_up[other])
        is_up[at] = span_of(piece, supports, pieces) is some(span) and span <= allowed
        continue
      }

      box = piece.finished
      own = dowels.filter(dowel => dowel.any(hole => hole.piece == at))
      is_up[at] = box[2] == 0 or own.any(dowel => dowel.any(hole => was_up[hole.piece]))
      for other, under in pieces {
        is_over = [0, 2].all(axis => shared(under.finished, box, axis) > 0)
        if was_up[other] and is_over and under.finished[3] == box[2] { is_up[at] = true }
      }
    }
  }

  is_up
}

fn check_footing(sketch: Sketch, pieces: [Piece], dowels: [[Bore; 2]]) {
  is_up = put_up(sketch, pieces, dowels)
  for at, piece in pieces {
    if is_up[at] or allowed_span(piece, sketch) is none { continue }
    fallen = supports_for(at, pieces, dowels).filter(other => not is_up[other])
    fail Refusal.unsupported(pieces[fallen[0]].name)
  }
}

fn check_tipping(sketch: Sketch, pieces: [Piece], dowels: [[Bore; 2]]) {
  for at, piece in pieces {
    has_hole = dowels.any(dowel => dowel.any(hole => hole.piece == at))
    if has_hole or allowed_span(piece, sketch) is none { continue }

    is_up_without = put_up(sketch, pieces, dowels, without: at)
    under = supports_for(at, pieces, dowels).filter(other => is_up_without[other])
    faces = under.flat_map(other => pieces[other].finished[..2]).sorted()
    if not 2 * faces[0] < piece.finished[0] + piece.finished[1] < 2 * faces[faces.size - 1] {
      fail Refusal.tips(piece.name)
    }
  }
}

// How far a leaf's edge is past the face of an upright that it might hang on.
fn overlay_of(leaf: Faces, edge: Int, upright: Faces) -> Int {
  if edge == 0 { upright[1] - leaf[0] } else { leaf[1] - upright[0] }
}

// The edge that a leaf hangs at, and the piece that it hangs on.
fn carrier_for(leaf: Piece, first_edge: Int, named: [Text], pieces: [Piece]) -> (Int, Int) {
  for edge in [first_edge, 1 - first_edge] {
    var choices = List<(Int, Int)>()
    for at, piece in pieces {
      overlay = overlay_of(leaf.finished, edge, piece.finished)
      if named.has(piece.panel)
          and -50 <= overlay <= piece.cut[2]
          and piece.finished[4] <= leaf.finished[5] + 50
          and shared(leaf.finished, piece.finished, 1) > 0 {
        choices.push((-overlay, at))
      }
    }

    if choices.sorted() is [(_, best), ..] { return (edge, best) }
  }

  fail Refusal.nothing_to_hang_on(leaf.name)
}

fn aims_for(leaf: Faces) -> List<Int> {
  height = leaf[3] - leaf[2]
  gaps = 1 + [9000, 16000, 20000].count(limit => height > limit)
  margin = if height < 4000 { height / 4 } else { 1000 }
  List.filled_by(
    gaps + 1,
    at => ((leaf[2] + margin) * (gaps - at) + (leaf[3] - margin) * at) / gaps,
  )
}

// The hinge whose lower plate hole is on this line, if that place is free.
fn fitting_on(
  line: Int,
  leaf: Int,
  edge: Int,
  upright: Int,
  pieces: [Piece],
  drilled: [Bore],
) -> Fitting? {
  (door, side) = (pieces[leaf].finished, pieces[upright].finished)
  (wall, inward, middle) = (side[1 - edge], [1, -1][edge], line + 160)
  setback = max(side[4], door[5]) + 370
  holes = [
    try bore(pieces, leaf, 5, [door[edge] + 225 * inward, middle, door[5]], 350, 130),
    try bore(pieces, upright, 1 - edge, [wall, line, setback], 50, 80),
    try bore(pieces, upright, 1 - edge, [wall, line + 320, setback], 50, 80),
  ]

  tip = wall + 300 * inward
  arm = [min(wall, tip), max(wall, tip), middle - 300, middle + 300, door[5], door[5] + 800]
  if pieces.any(piece => [0, 1, 2].all(axis => shared(arm, piece.finished, axis) > 0)) {
    return none
  }

  if holes.any(hole => drilled.any(other => meet(hole, other))) { return none }
  Fitting { holes, edge, overlay: overlay_of(door, edge, side) }
}

// The grid lines that a walk out from an aim comes to, as it looks down and then up at each tenth.
fn lines_around(aim: Int, drilling: Drilling) -> List<Int> {
  var lines = List<Int>()
  for distance in 0..=1000 {
    for line in [aim - 160 - distance, aim - 160 + distance] {
      if line >= drilling.first_line and (line - drilling.first_line) % 320 == 0 {
        lines.push(line)
      }
    }
  }

  lines
}

fn fittings_for(sketch: Sketch, pieces: [Piece], dowels: [[Bore; 2]]) -> List<Fitting> {
  var fittings = List<Fitting>(), drilled = dowels.flat_map(dowel => dowel)
  for leaf, piece in pieces {
    (first_edge, named) = sketch.board_named(piece.panel).hinging else continue
    (edge, upright) = carrier_for(piece, first_edge, named, pieces)
    aims = aims_for(piece.finished)
    cramped = CrampedLeaf { leaf: piece.name, upright: pieces[upright].name, hinges: aims.size }
    for aim in aims {
      free = lines_around(aim, sketch.drilling)
        .filter_map(line => fitting_on(line, leaf, edge, upright, pieces, drilled))
      fitting = free.first() else fail Refusal.no_room_for_hinges(cramped)
      drilled.extend(fitting.holes)
      fittings.push(fitting)
    }
  }

  fittings
}

// Any end of a shelf's piece that isn't an end of its whole board was made by a split.
fn check_seams(sketch: Sketch, pieces: [Piece], dowels: [[Bore; 2]]) {
  is_up = put_up(sketch, pieces, dowels)
  for at, piece in pieces {
    board = sketch.board_named(piece.panel)
    if board.span is none { continue }

    under = supports_for(at, pieces, [])
    for end in 0..2 {
      if piece.finished[end] == board.faces[end] { continue }
      reaching = under.filter(
        other => [-1, 1][end] * (pieces[other].finished[end] - piece.finished[end]) >= 0
      )
      own = dowels.filter(dowel => dowel[0].piece == at and dowel[0].face == end)
      if not (reaching + own.map(dowel => dowel[1].piece)).any(other => is_up[other]) {
        fail Refusal.unsupported_end(ShelfEnd { shelf: piece.name, end: Face.all[end] })
      }
    }
  }
}

// Tries every line of the grid in each row, against every hole so far.
fn pin_bores_for(sketch: Sketch, pieces: [Piece], drilled: [Bore]) -> List<Bore> {
  var bores = List<Bore>()
  for at, piece in pieces {
    board = sketch.board_named(piece.panel)
    box = piece.finished
    for face in board.pin_faces.sorted() {
      is_further_in = face == 1 and board.pin_faces.size == 2 and board.thickness <= 160
      setback = if is_further_in { 690 } else { 370 }
      for row in [box[4] + setback, box[5] - setback] {
        for line in sketch.drilling.first_line..box[3] by sketch.drilling.pitch {
          if min(line - box[2], box[3] - line) < 1000 { continue }
          hole = bore(pieces, at, face, [box[face], line, row], 50, 80) else continue
          if drilled.any(other => meet(hole, other)) or bores.any(other => meet(hole, other)) {
            continue
          }

          bores.push(hole)
        }
      }
    }
  }

  bores
}

pub fn by_model(sketch: Sketch) -> Outcome {
  {
    pieces = pieces_for(sketch)
    check_overlaps(pieces)
    dowels = dowels_for(sketch, pieces)
    check_spans(sketch, pieces, dowels)
    check_footing(sketch, pieces, dowels)
    check_tipping(sketch, pieces, dowels)
    fittings = fittings_for(sketch, pieces, dowels)
    check_seams(sketch, pieces, dowels)
    drilled = dowels.flat_map(dowel => dowel) + fittings.flat_map(fitting => fitting.holes)
    Outcome.built(pieces, dowels, fittings, pin_bores_for(sketch, pieces, drilled))
  } catch refusal {
    :refused(refusal)
  }
}
