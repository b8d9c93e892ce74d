// One hole in one part.

import ./geometry { Axis, Block, Extent, Face, Length, Point, PositiveLength, radius }
import ./part { Part }

// A hole that's drilled straight into one face of a part, once the part has its strips.
pub data Hole {
  // The part's index in the kit.
  part: Size,
  face: Face,
  // The middle of the hole's opening, from the finished part's left, bottom, front corner.
  center: Point,
  diameter: Length,
  depth: Length,
  // The block around the hole, in the cabinet.
  block: Block,
}

// The hole that opens at a point of the cabinet, which has to lie in the plane of the part's face.
// It's none if there wouldn't be board all around it and beyond its end, or if a strip would take
// up more than half of its depth.
pub fn Hole.at(
  opening: Point,
  parts: [Part],
  part: Size,
  face: Face,
  diameter: PositiveLength,
  depth: PositiveLength,
) -> Hole? {
  require part < parts.size
  proved require opening.along(face.axis) == parts[part].finished.position_of(face)

  (finished, blank) = (parts[part].finished, parts[part].blank)
  block = Block {
    x: try bore(:x, opening.x, blank.x, face, diameter, depth),
    y: try bore(:y, opening.y, blank.y, face, diameter, depth),
    z: try bore(:z, opening.z, blank.z, face, diameter, depth),
  }

  center = Point {
    x: opening.x - finished.x.low,
    y: opening.y - finished.y.low,
    z: opening.z - finished.z.low,
  }

  Hole { part, face, center, diameter, depth, block }
}

// The extent of a hole along one axis, if it stays inside the blank there.
fn bore(
  axis: Axis,
  opening: Length,
  blank: Extent,
  face: Face,
  diameter: PositiveLength,
  depth: PositiveLength,
) -> Extent? {
  if axis != face.axis {
    (low, high) = (opening - radius(diameter), opening + radius(diameter))
    if blank.low < low and high < blank.high { Extent { low, high } } else { none }
  } else {
    end = if face.is_high { opening - depth } else { opening + depth }
    strip = if face.is_high { opening - blank.high } else { blank.low - opening }
    if not blank.low < end < blank.high or 2 * strip > depth { return none }
    Extent { low: min(opening, end), high: max(opening, end) }
  }
}

// Holes that only touch would have no wood between them, so that counts too.
pub fn Hole.runs_into(self, other: Hole) -> Bool {
  @part == other.part and @block.touches(other.block)
}

// Where the middle of the hole's opening is, once the cabinet is put together.
pub spec fn Hole.position(self, parts: [Part], axis: Axis) -> Int {
  require @part < parts.size

  parts[@part].finished.along(axis).low + @center.along(axis)
}

// Whether the hole opens on its face, just fits its block, has at least half of its depth in the
// board, and ends with board all around it.
pub spec fn Hole.is_sound(self, parts: [Part]) -> Bool {
  @part < parts.size and every axis: Axis {
    (center, bored, blank) =
      (@position(parts, axis), @block.along(axis), parts[@part].blank.along(axis))
    if axis == @face.axis {
      center == parts[@part].finished.position_of(@face)
        and center == @block.position_of(@face)
        and bored.length() == @depth
        and blank.low < @block.position_of(@face.opposite()) < blank.high
        and 2 * (min(bored.high, blank.high) - max(bored.low, blank.low)) >= @depth
    } else {
      center - bored.low == bored.high - center
        and @diameter <= bored.length() <= @diameter + 1
        and blank.low < bored.low
        and bored.high < blank.high
    }
  }
}
