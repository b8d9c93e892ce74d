// Builds made-up cabinets in a slow, plain way, from what README.md and NOTES.md say. The library
// has to give the same kit, or refuse for the same reason. The model uses none of its code.

import arrays
import cabinet { Block, Face, Pair, Part, Plan, Refusal }
import random
import ./sketches { Board, Cut, Faces, Sketch, draw_sketch }

// A part. `cut` is its length, width and thickness, and a strip is its face, length and thickness.
data Piece {
  name: Text,
  panel: Text,
  finished: Faces,
  blank: Faces,
  cut: [Int; 3],
  strips: List<(Int, Int, Int)>,
}

type Outcome = built(List<Piece>) | refused(Refusal)

// Adds pieces until they're narrow enough, and deals the length out a tenth at a time.
fn equal_pieces(low: Int, high: Int, gap: Int, widest: Int, name: Str) -> List<(Int, Int)> {
  var count = 1
  while high - low - (count - 1) * gap > count * widest { count += 1 }

  var widths = List.filled(count, 0)
  for tenth in 0..high - low - (count - 1) * gap { widths[tenth % count] += 1 }
  if widths.has(0) { fail Refusal.too_small(name) }

  var pieces = List<(Int, Int)>(), start = low
  for width in widths {
    pieces.push((start, start + width))
    start += width + gap
  }

  pieces
}

fn dividers(sketch: Sketch, name: Str) -> List<(Int, Int)> {
  board = sketch.boards.first_where(board => board.name == name) else panic("it's drawn")
  widest = board.widest_bay else panic("it's a divider")
  bays = equal_pieces(board.faces[0], board.faces[1], board.thickness, widest, name)
  bays[1..].map(((start, _)) => (start - board.thickness, start))
}

// Saws one stretch out of whichever piece it falls in.
fn saw(pieces: [(Int, Int)], from: Int, to: Int, name: Str) -> List<(Int, Int)> {
  var left = List<(Int, Int)>()
  for (low, high) in pieces {
    if to <= low or high <= from {
      left.push((low, high))
    } else if low < from and to < high {
      left.extend([(low, from), (to, high)])
    } else {
      fail Refusal.too_small(name)
    }
  }

  left
}

fn after_cut(pieces: [(Int, Int)], cut: Cut, sketch: Sketch, name: Str) -> List<(Int, Int)> {
  var left = copy pieces
  match cut {
    :at(divider, gap) => for (low, high) in dividers(sketch, divider) {
      left = saw(left, low - gap, high + gap, name)
    }
    :over(divider, gap) => for (low, high) in dividers(sketch, divider) {
      var from = low - gap
      while (from + 1) - low <= high - (from + 1 + gap) { from += 1 }
      left = saw(left, from, from + gap, name)
    }
    :wider_than(widest, gap) => {
      left.clear()
      for (low, high) in pieces { left.append(equal_pieces(low, high, gap, widest, name)) }
    }
  }

  left
}

fn piece_of(board: Board, name: Str, finished: Faces) -> Piece {
  blank = arrays.map([0, 1, 2, 3, 4, 5], at => finished[at] + [1, -1][at % 2] * board.strips[at])
  (x, y, z) = (blank[1] - blank[0], blank[3] - blank[2], blank[5] - blank[4])
  if x <= 0 or y <= 0 or z <= 0 { fail Refusal.too_small(name) }

  // Front and back strips run their whole edge, and left and right ones stop at them.
  whole_height = finished[3] - finished[2]
  lengths = match board.across {
    0 => [0, z, whole_height]
    1 => [z, 0, finished[1] - finished[0]]
    else => [whole_height, x, 0]
  }

  faces = [4, 5, 0, 1, 2, 3].filter(face => board.strips[face] > 0)
  strips = faces.map(face => (face, lengths[face / 2], board.strips[face]))
  cut = [[y, z, x], [x, z, y], [y, x, z]][board.across]
  Piece { name, panel: board.name, finished, blank, cut, strips }
}

fn pieces_for(sketch: Sketch) -> List<Piece> {
  var pieces = List<Piece>()
  for board in sketch.boards {
    var stretches: List<(Int, Int)> = [(board.faces[0], board.faces[1])]
    if board.widest_bay is not none { stretches = dividers(sketch, board.name) }
    for cut in board.cuts { stretches = after_cut(stretches, cut, sketch, board.name) }
    for at, (low, high) in stretches {
      name = if stretches.size == 1 { board.name } else { "{board.name} {at + 1}" }
      finished = [low, high, board.faces[2], board.faces[3], board.faces[4], board.faces[5]]
      pieces.push(piece_of(board, name, finished))
    }
  }

  pieces
}

// How much of one axis two boxes share. It's 0 if they touch, and negative if they're apart.
fn shared(a: Faces, b: Faces, axis: Int) -> Int {
  min(a[2 * axis + 1], b[2 * axis + 1]) - max(a[2 * axis], b[2 * axis])
}

fn check_overlaps(pieces: [Piece]) {
  for at, piece in pieces {
    for earlier in pieces[..at] {
      if [0, 1, 2].all(axis => shared(earlier.finished, piece.finished, axis) > 0) {
        fail Refusal.overlap(Pair { first: earlier.name, second: piece.name })
      }
    }
  }
}

fn by_model(sketch: Sketch) -> Outcome {
  {
    pieces = pieces_for(sketch)
    check_overlaps(pieces)
    Outcome.built(pieces)
  } catch refusal {
    :refused(refusal)
  }
}

fn faces_of(block: Block) -> Faces {
  [block.x.low, block.x.high, block.y.low, block.y.high, block.z.low, block.z.high]
}

fn as_piece(part: Part) -> Piece {
  Piece {
    name: part.name,
    panel: part.panel,
    finished: faces_of(part.finished),
    blank: faces_of(part.blank),
    cut: [part.cut.length, part.cut.width, part.cut.thickness],
    strips: part.strips.map(strip => (Int(strip.face), Int(strip.length), Int(strip.thickness))),
  }
}

fn by_library(sketch: Sketch) -> Outcome {
  plan = Plan.compile(sketch.design())
  kit = plan.cut(sketch.order) catch refusal { return :refused(refusal) }
  :built(kit.parts.map(part => as_piece(part)))
}

test "a made-up cabinet gets the kit or the refusal that the model gives" (seed: u64) {
  var rng = random.new(seed)
  sketch = draw_sketch(edit rng)
  expect by_library(sketch) == by_model(sketch)
}

test "the library agrees with the model on many cabinets of each outcome" {
  var rng = random.new(1), counts = Map<Text, Int>()
  for _ in 0..600 {
    sketch = draw_sketch(edit rng)
    outcome = by_library(sketch)
    expect outcome == by_model(sketch)
    counts.increment(match outcome {
      :built(_) => "built"
      :refused(:too_small(_)) => "too small"
      :refused(:overlap(_)) => "overlap"
      else => "other"
    })
  }

  expect counts.size == 3 and counts.values().all(count => count >= 10)
}
