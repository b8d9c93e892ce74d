// Drills the rows of holes for shelf pins. They come last, so they can't move a dowel or a hinge.

import ./design { Design, Drilling, lines_are_a_pitch_apart, pin_depth }
import ./dowels { Dowel }
import ./drilled { Drilled, is_clear }
import ./geometry { Face, Length, Point }
import ./hinge { Hinge }
import ./hole { Hole }
import ./part { Part }

const pin_diameter = 50
const row_setback = 370
const end_margin = 1000

// One of the two rows in a face. The part is given by its index.
data Row { part: Size, face: Face, is_at_back: Bool } where face.axis == :x

pub fn drill_pin_holes(
  design: Design,
  parts: [Part],
  dowels: [Dowel],
  hinges: [Hinge],
) -> List<Hole> {
  claim are_pin_places(result, design, parts) and are_listed_in_order(result)
  claim are_clear(result, dowels, hinges)
  claim fill_their_rows(result, design, parts, dowels, hinges)

  rows = rows_of(design, parts)

  // A kit without pin holes doesn't pay for sorting its holes by part.
  if rows.is_empty() { return [] }

  var holes = List<Hole>(), drilled = Drilled(dowels, hinges)
  for at, row in rows {
    invariant has_all_holes(drilled, holes, dowels, hinges) and are_clear(holes, dowels, hinges)
    invariant are_pin_places(holes, design, parts) and are_listed_in_order(holes)
    invariant every hole in holes {
      every later in at..rows.size { row_number(hole) < rows[later].number() }
    }

    invariant every place: Hole {
      if is_pin_place(place, design, parts) {
        is_taken(place, holes, dowels, hinges)
          or any later in at..rows.size { rows[later] == row_of(place) }
      }
    }

    drill_free(edit holes, edit drilled, places_along(row, parts, design.drilling), dowels, hinges)
  }

  holes
}

// Drills each place in turn, unless a hole so far is in its way.
fn drill_free(
  edit holes: List<Hole>,
  edit drilled: Drilled,
  places: [Hole],
  dowels: [Dowel],
  hinges: [Hinge],
) {
  proved require has_all_holes(drilled, holes, dowels, hinges) and are_clear(holes, dowels, hinges)
  proved require are_listed_in_order(holes) and are_listed_in_order(places)
  proved require every place in places {
    is_taken(place, holes, dowels, hinges) or every hole in holes { comes_before(hole, place) }
  }

  claim has_all_holes(drilled, holes, dowels, hinges) and are_clear(holes, dowels, hinges)
  claim are_listed_in_order(holes) and (old holes).is_prefix_of(holes)
  claim every hole in holes { (old holes).has(hole) or places.has(hole) }
  claim every place in places { is_taken(place, holes, dowels, hinges) }

  for hole in places {
    // Whatever is in the way of a place came before it.
    prove is_taken(hole, holes, dowels, hinges)
      or every other in holes { not hole.runs_into(other) }
    if drilled.is_in_way_of(hole) { continue }
    drilled.add(hole)
    holes.push(hole)
  }
}

// The rows that a design asks for, in the order that the kit lists them.
fn rows_of(design: Design, parts: [Part]) -> List<Row> {
  claim every row: Row {
    result.has(row) == is_asked_for(row.part, row.face, design, parts)
  }

  claim every at, row in result {
    every earlier in 0..at { result[earlier].number() < row.number() }
  }

  var rows = List<Row>()
  for at, part in parts {
    panel = design.panels.get(part.panel) else continue
    for face in [Face.left, :right] {
      if not panel.pin_faces.has(face) { continue }
      for is_at_back in [false, true] { rows.push(Row { part: at, face, is_at_back }) }
    }
  }

  rows
}

// A hole for each grid line of a row where one fits in the board, from the lowest up.
fn places_along(row: Row, parts: [Part], drilling: Drilling) -> List<Hole> {
  require row.part < parts.size
  claim every hole: Hole { result.has(hole) == is_in(row, hole, parts, drilling) }
  claim are_listed_in_order(result)

  ends = parts[row.part].finished.y
  var places = List<Hole>(), height = drilling.line_from(ends.low + end_margin)
  while height <= ends.high - end_margin {
    invariant every hole: Hole {
      places.has(hole) == (is_in(row, hole, parts, drilling) and hole.position(parts, :y) < height)
    }

    proof lines_are_a_pitch_apart(drilling, height)
    if hole_at(height, row, parts) is some(hole) { places.push(hole) }
    height += drilling.pitch
  }

  places
}

fn hole_at(height: Length, row: Row, parts: [Part]) -> Hole? {
  require row.part < parts.size
  claim every hole: Hole {
    (result == hole) == (lines_up_with(row, hole, parts) and hole.position(parts, :y) == height)
  }

  upright = parts[row.part].finished
  z = if row.is_at_back { upright.z.high - row_setback } else { upright.z.low + row_setback }
  opening = Point { x: upright.position_of(row.face), y: height, z: try Length.of(z) }
  Hole.at(opening, parts, row.part, row.face, pin_diameter, pin_depth)
}

// Whether a hole suits a pin, stays in its board, and is at this row's distance from its edge. This
// and `is_in` give the measurements again, so that a slip in a constant can't change the claims.
spec fn lines_up_with(row: Row, hole: Hole, parts: [Part]) -> Bool {
  hole.is_sound(parts)
    and hole.part == row.part
    and hole.face == row.face
    and hole.diameter == 50
    and hole.depth == 80
    and hole.center.z
      == if row.is_at_back { parts[row.part].finished.z.length() - 370 } else { 370 }
}

spec fn is_in(row: Row, hole: Hole, parts: [Part], drilling: Drilling) -> Bool {
  lines_up_with(row, hole, parts)
    and drilling.has_line_at(hole.position(parts, :y))
    and 1000 <= hole.center.y <= parts[row.part].finished.y.length() - 1000
}

spec fn is_asked_for(part: Size, face: Face, design: Design, parts: [Part]) -> Bool {
  part < parts.size
    and design.panels.get(parts[part].panel) is some(panel)
    and panel.pin_faces.has(face)
}

// Whether the design calls for this hole, if no other is in its way.
spec fn is_pin_place(hole: Hole, design: Design, parts: [Part]) -> Bool {
  hole.face.axis == :x
    and is_asked_for(hole.part, hole.face, design, parts)
    and is_in(row_of(hole), hole, parts, design.drilling)
}

// The two rows of a part that's 74 mm deep are in one place, which counts as the front one.
spec fn row_of(hole: Hole) -> Row {
  require hole.face.axis == :x

  Row { part: hole.part, face: hole.face, is_at_back: hole.center.z != 370 }
}

// A kit lists its rows by this number.
spec fn Row.number(self) -> Int {
  4 * @part + (if @face == :left { 0 } else { 2 }) + if @is_at_back { 1 } else { 0 }
}

spec fn row_number(hole: Hole) -> Int {
  if hole.face.axis == :x { row_of(hole).number() } else { -1 }
}

spec fn comes_before(hole: Hole, other: Hole) -> Bool {
  row_number(hole) < row_number(other)
    or (row_number(hole) == row_number(other) and hole.center.y < other.center.y)
}

pub spec fn are_pin_places(holes: [Hole], design: Design, parts: [Part]) -> Bool {
  every hole in holes { is_pin_place(hole, design, parts) }
}

pub spec fn are_listed_in_order(holes: [Hole]) -> Bool {
  every at, hole in holes {
    every earlier in 0..at { comes_before(holes[earlier], hole) }
  }
}

// Whether no pin hole runs into any other hole of the kit.
pub spec fn are_clear(holes: [Hole], dowels: [Dowel], hinges: [Hinge]) -> Bool {
  every at, hole in holes {
    is_clear(hole, dowels, hinges) and every earlier in 0..at { not hole.runs_into(holes[earlier]) }
  }
}

// Whether a place is only left out for a hole that's in its way.
pub spec fn fill_their_rows(
  holes: [Hole],
  design: Design,
  parts: [Part],
  dowels: [Dowel],
  hinges: [Hinge],
) -> Bool {
  every place: Hole {
    if is_pin_place(place, design, parts) { is_taken(place, holes, dowels, hinges) }
  }
}

// Whether no face loses a place to a pin hole in its part's other face. A part that's from 101 to
// 111 mm deep still can, since one face's front row may then be opposite the other's back row.
pub spec fn spare_the_other_face(holes: [Hole], design: Design, parts: [Part]) -> Bool {
  every place: Hole {
    if is_pin_place(place, design, parts) and not 1010 <= parts[place.part].finished.z.length() <= 1110 {
      every hole in holes { hole.face == place.face or not place.runs_into(hole) }
    }
  }
}

// Whether a place is drilled, or runs into a dowel's hole, a hinge's or an earlier pin's.
spec fn is_taken(place: Hole, holes: [Hole], dowels: [Dowel], hinges: [Hinge]) -> Bool {
  not is_clear(place, dowels, hinges) or any hole in holes {
    hole == place or (comes_before(hole, place) and place.runs_into(hole))
  }
}

spec fn has_all_holes(drilled: Drilled, holes: [Hole], dowels: [Dowel], hinges: [Hinge]) -> Bool {
  every place: Hole {
    drilled.is_in_way_of(place)
      == (not is_clear(place, dowels, hinges) or any hole in holes { place.runs_into(hole) })
  }
}
