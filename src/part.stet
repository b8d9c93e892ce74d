// The pieces of board that the factory cuts, and the strips that it puts on their edges.

import ./design { Edging }
import ./geometry { Axis, Block, Face, Length, third_axis }
import ./order { Pair, Refusal }

pub data Part {
  // The panel's name, and if it has several parts, a number that counts from the left, as in "door
  // 2".
  name: Text,
  panel: Text,
  // The axis that the board's thickness lies along.
  across: Axis,
  // Where the part lies in the cabinet, with its strips on.
  finished: Block,
  // Where the board itself lies, without its strips.
  blank: Block,
  // The size of the blank, for the saw.
  cut: CutSize,
  // Where two strips meet, the earlier one covers the end of the later one.
  strips: List<Strip>,
} where finished.contains(blank)

// The length is the height of an upright or facing board, and runs from left to right in a flat
// one.
pub data CutSize { length: Length, width: Length, thickness: Length }

// A strip on the edge `face`, which is as wide as the board is thick.
pub data Strip { face: Face, length: Length, thickness: Length, block: Block }

// The strips that are seen most come first, so that they run their edge's whole length.
const strip_order: [Face; 6] = [:front, :back, :left, :right, :bottom, :top]

// Takes the strips out of a finished size, which leaves the size to cut.
pub fn Part.new(name: Str, panel: Str, across: Axis, finished: Block, edging: Edging) -> Part
    fails Refusal {
  claim succeeds == leaves_board(edging, finished)
  claim if succeeds {
    result.name == name
      and result.panel == panel
      and result.across == across
      and result.finished == finished
  }

  claim if succeeds { result.adds_up() and result.is_edged(edging) }
  claim if fails refusal { refusal == :too_small(name) }

  var blank = finished, strips = List<Strip>()
  for face in strip_order {
    thickness = edging[Int(face)]
    if thickness == 0 { continue }
    (block, rest) = blank.slice(face, thickness) else fail :too_small(name)
    length = block.along(third_axis(across, face.axis)).length()
    strips.push(Strip { face, length, thickness, block })
    blank = rest
  }

  Part { name, panel, across, finished, blank, cut: cut_size(blank, across), strips }
}

fn cut_size(blank: Block, across: Axis) -> CutSize {
  (x, y, z) = (blank.x.length(), blank.y.length(), blank.z.length())
  match across {
    :x => CutSize { length: y, width: z, thickness: x }
    :y => CutSize { length: x, width: z, thickness: y }
    :z => CutSize { length: y, width: x, thickness: z }
  }
}

pub spec fn leaves_board(edging: Edging, finished: Block) -> Bool {
  every axis in Axis.all { finished.along(axis).length() > edging_along(edging, axis) }
}

spec fn edging_along(edging: Edging, axis: Axis) -> Int {
  edging[Int(axis.low_face)] + edging[Int(axis.high_face)]
}

// Whether a board of the cut size and the strips fill the finished part, with nothing left over.
pub spec fn Part.adds_up(self) -> Bool {
  fill_exactly(@blank, @strips, @finished)
    and @cut.thickness == @blank.along(@across).length()
    and @cut.length == (if @across == :y { @blank.x } else { @blank.y }).length()
    and @cut.width == (if @across == :z { @blank.x } else { @blank.z }).length()
}

// Whether a part has one strip on each face that should, and the board is that much smaller there.
pub spec fn Part.is_edged(self, edging: Edging) -> Bool {
  (every face: Face {
    (@blank.position_of(face) - @finished.position_of(face)).abs() == edging[Int(face)]
      and @strips.count(strip => strip.face == face) == min(edging[Int(face)], 1)
  })
    and every strip in @strips {
      strip.thickness == edging[Int(strip.face)] and strip.is_on(@finished, @across)
    }
}

// Whether a strip lies on its face, and is as long and as thick as the space that it takes up.
spec fn Strip.is_on(self, finished: Block, across: Axis) -> Bool {
  @block.position_of(@face) == finished.position_of(@face)
    and @thickness == @block.along(@face.axis).length()
    and @length == @block.along(third_axis(across, @face.axis)).length()
}

spec fn fill_exactly(blank: Block, strips: [Strip], finished: Block) -> Bool {
  every x: Int, y: Int, z: Int {
    layers = strips.count(strip => strip.block.fills(x, y, z))
      + if blank.fills(x, y, z) { 1 } else { 0 }
    layers == if finished.fills(x, y, z) { 1 } else { 0 }
  }
}

pub spec fn are_apart(parts: [Part]) -> Bool {
  every i in 0..parts.size {
    every j in 0..i { not parts[j].finished.overlaps(parts[i].finished) }
  }
}

pub spec fn names_overlap(refusal: Refusal, parts: [Part]) -> Bool {
  refusal is :overlap(pair) and any i in 0..parts.size {
    any j in 0..i {
      pair.first == parts[j].name
        and pair.second == parts[i].name
        and parts[j].finished.overlaps(parts[i].finished)
    }
  }
}

pub fn refuse_overlaps(parts: [Part]) fails Refusal {
  claim succeeds == are_apart(parts)
  claim if fails refusal { names_overlap(refusal, parts) }

  for at, part in parts {
    if parts[..at].first_where(other => other.finished.overlaps(part.finished)) is some(earlier) {
      fail :overlap(Pair { first: earlier.name, second: part.name })
    }
  }
}
