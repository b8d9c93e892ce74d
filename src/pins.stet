// Drills the rows of holes for shelf pins. They come last, so they can't move a dowel or a hinge.

import ./design { Design, lines_are_a_pitch_apart, pin_depth }
import ./dowels { Dowel }
import ./drilled { Drilled, is_clear }
import ./geometry { Face, Length, Point }
import ./hinge { Hinge }
import ./hole { Hole }
import ./part { Part }

const pin_diameter = 50
const row_setback = 370
const staggered_setback = 690
const end_margin = 1000

// One of the two rows in a face. The part is given by its index.
data Row { part: Size, face: Face, is_at_back: Bool } where face.axis == :x

pub fn drill_pin_holes(
  design: Design,
  parts: [Part],
  dowels: [Dowel],
  hinges: [Hinge],
) -> List<Hole> {
  claim are_pin_places(result, design, parts) and are_listed_in_order(result, design, parts)
  claim are_clear(result, dowels, hinges)
  claim fill_their_rows(result, design, parts, dowels, hinges)

  rows = rows_of(design, parts)

  // A kit without pin holes doesn't pay for sorting its holes by part.
  if rows.is_empty() { return [] }

  prove every place: Hole {
    if is_pin_place(place, design, parts) {
      rows.has(Row { part: place.part, face: place.face, is_at_back: false })
        and rows.has(Row { part: place.part, face: place.face, is_at_back: true })
    }
  }

  var holes = List<Hole>(), drilled = Drilled(dowels, hinges)
  for at, row in rows {
    invariant has_all_holes(drilled, holes, dowels, hinges) and are_clear(holes, dowels, hinges)
    invariant are_pin_places(holes, design, parts) and are_listed_in_order(holes, design, parts)
    invariant every hole in holes {
      every later in at..rows.size { listed_row(hole, design, parts) < rows[later].number() }
    }

    invariant every place: Hole {
      if is_pin_place(place, design, parts) {
        is_taken(place, holes, design, parts, dowels, hinges)
          or any later in at..rows.size { rows[later].number() == listed_row(place, design, parts) }
      }
    }

    places = places_along(row, design, parts)
    drill_free(edit holes, edit drilled, places, design, parts, dowels, hinges)
  }

  holes
}

// Drills each place in turn, unless a hole so far is in its way.
fn drill_free(
  edit holes: List<Hole>,
  edit drilled: Drilled,
  places: [Hole],
  design: Design,
  parts: [Part],
  dowels: [Dowel],
  hinges: [Hinge],
) {
  proved require has_all_holes(drilled, holes, dowels, hinges) and are_clear(holes, dowels, hinges)
  proved require are_listed_in_order(holes, design, parts)
    and are_listed_in_order(places, design, parts)
  proved require every place in places {
    is_taken(place, holes, design, parts, dowels, hinges)
      or every hole in holes { comes_before(hole, place, design, parts) }
  }

  claim has_all_holes(drilled, holes, dowels, hinges) and are_clear(holes, dowels, hinges)
  claim are_listed_in_order(holes, design, parts) and (old holes).is_prefix_of(holes)
  claim every hole in holes { (old holes).has(hole) or places.has(hole) }
  claim every place in places { is_taken(place, holes, design, parts, dowels, hinges) }

  for hole in places {
    // Whatever is in the way of a place came before it.
    prove is_taken(hole, holes, design, parts, dowels, hinges)
      or every other in holes { not hole.runs_into(other) }
    if drilled.is_in_way_of(hole) { continue }
    drilled.add(hole)
    holes.push(hole)
  }
}

// The rows that a design asks for, in the order that the kit lists them.
fn rows_of(design: Design, parts: [Part]) -> List<Row> {
  claim every row: Row {
    result.has(row) == is_asked_for(row.part, row.face, design, parts)
  }

  claim every at, row in result {
    every earlier in 0..at { result[earlier].number() < row.number() }
  }

  var rows = List<Row>()
  for at, part in parts {
    panel = design.panels.get(part.panel) else continue
    for face in [Face.left, :right] {
      if not panel.pin_faces.has(face) { continue }
      for is_at_back in [false, true] { rows.push(Row { part: at, face, is_at_back }) }
    }
  }

  rows
}

// A hole for each grid line of a row where one fits in the board, from the lowest up.
fn places_along(row: Row, design: Design, parts: [Part]) -> List<Hole> {
  require row.part < parts.size
  claim every hole: Hole { result.has(hole) == is_in(row, hole, design, parts) }
  claim are_listed_in_order(result, design, parts)

  (ends, drilling) = (parts[row.part].finished.y, design.drilling)
  setback = setback_of(parts[row.part], row.face, design)
  var places = List<Hole>(), height = drilling.line_from(ends.low + end_margin)
  while height <= ends.high - end_margin {
    invariant every hole: Hole {
      places.has(hole) == (is_in(row, hole, design, parts) and hole.position(parts, :y) < height)
    }

    proof lines_are_a_pitch_apart(drilling, height)
    if hole_at(height, setback, row, parts) is some(hole) { places.push(hole) }
    height += drilling.pitch
  }

  places
}

// In a board that's too thin for holes opposite each other, the right face's rows are further in.
fn setback_of(upright: Part, face: Face, design: Design) -> Length {
  is_opposite_pins = face == :right
    and design.panels.get(upright.panel) is some(panel)
    and panel.pin_faces.has(:left)
  is_thin = upright.finished.x.length() <= 2 * pin_depth
  if is_opposite_pins and is_thin { staggered_setback } else { row_setback }
}

fn hole_at(height: Length, setback: Length, row: Row, parts: [Part]) -> Hole? {
  require row.part < parts.size
  claim every hole: Hole {
    (result == hole)
      == (lines_up_with(row, setback, hole, parts) and hole.position(parts, :y) == height)
  }

  upright = parts[row.part].finished
  z = if row.is_at_back { upright.z.high - setback } else { upright.z.low + setback }
  opening = Point { x: upright.position_of(row.face), y: height, z: try Length.of(z) }
  Hole.at(opening, parts, row.part, row.face, pin_diameter, pin_depth)
}

// Whether a hole suits a pin, stays in its board, and is this far from its row's edge. This and the
// next two give the measurements again, so that a slip in a constant can't change the claims.
spec fn lines_up_with(row: Row, setback: Int, hole: Hole, parts: [Part]) -> Bool {
  hole.is_sound(parts)
    and hole.part == row.part
    and hole.face == row.face
    and hole.diameter == 50
    and hole.depth == 80
    and hole.center.z
      == if row.is_at_back { parts[row.part].finished.z.length() - setback } else { setback }
}

spec fn setback_in(part: Size, face: Face, design: Design, parts: [Part]) -> Int {
  is_staggered = face == :right
    and is_asked_for(part, :left, design, parts)
    and parts[part].finished.x.length() <= 160
  if is_staggered { 690 } else { 370 }
}

spec fn is_in(row: Row, hole: Hole, design: Design, parts: [Part]) -> Bool {
  lines_up_with(row, setback_in(row.part, row.face, design, parts), hole, parts)
    and design.drilling.has_line_at(hole.position(parts, :y))
    and 1000 <= hole.center.y <= parts[row.part].finished.y.length() - 1000
}

spec fn is_asked_for(part: Size, face: Face, design: Design, parts: [Part]) -> Bool {
  part < parts.size
    and design.panels.get(parts[part].panel) is some(panel)
    and panel.pin_faces.has(face)
}

// Whether the design calls for this hole, if no other is in its way.
spec fn is_pin_place(hole: Hole, design: Design, parts: [Part]) -> Bool {
  is_asked_for(hole.part, hole.face, design, parts)
    and any row: Row { is_in(row, hole, design, parts) }
}

// A kit lists its rows by this number.
spec fn row_number(part: Size, face: Face, is_at_back: Bool) -> Int {
  4 * part + (if face == :left { 0 } else { 2 }) + if is_at_back { 1 } else { 0 }
}

spec fn Row.number(self) -> Int { row_number(@part, @face, @is_at_back) }

// The number of the row that a pin place is listed in. A kit's holes don't record that, but a face
// only has two rows, so a place that isn't in the front one is in the back one. If the two
// coincide, their places are listed in the front one.
spec fn listed_row(place: Hole, design: Design, parts: [Part]) -> Int {
  is_in_front_row = place.center.z == setback_in(place.part, place.face, design, parts)
  row_number(place.part, place.face, not is_in_front_row)
}

spec fn comes_before(hole: Hole, other: Hole, design: Design, parts: [Part]) -> Bool {
  listed_row(hole, design, parts) < listed_row(other, design, parts)
    or (listed_row(hole, design, parts) == listed_row(other, design, parts)
      and hole.center.y < other.center.y)
}

pub spec fn are_pin_places(holes: [Hole], design: Design, parts: [Part]) -> Bool {
  every hole in holes { is_pin_place(hole, design, parts) }
}

pub spec fn are_listed_in_order(holes: [Hole], design: Design, parts: [Part]) -> Bool {
  every at, hole in holes {
    every earlier in 0..at { comes_before(holes[earlier], hole, design, parts) }
  }
}

// Whether no pin hole runs into any other hole of the kit.
pub spec fn are_clear(holes: [Hole], dowels: [Dowel], hinges: [Hinge]) -> Bool {
  every at, hole in holes {
    is_clear(hole, dowels, hinges) and every earlier in 0..at { not hole.runs_into(holes[earlier]) }
  }
}

// Whether a place is only left out for a hole that's in its way.
pub spec fn fill_their_rows(
  holes: [Hole],
  design: Design,
  parts: [Part],
  dowels: [Dowel],
  hinges: [Hinge],
) -> Bool {
  every place: Hole {
    if is_pin_place(place, design, parts) { is_taken(place, holes, design, parts, dowels, hinges) }
  }
}

// Whether no face loses a place to a pin hole in its part's other face. A part that's from 101 to
// 111 mm deep still can, since one face's front row may then be opposite the other's back row.
pub spec fn spare_the_other_face(holes: [Hole], design: Design, parts: [Part]) -> Bool {
  every place: Hole {
    if is_pin_place(place, design, parts)
        and not 1010 <= parts[place.part].finished.z.length() <= 1110 {
      every hole in holes { hole.face == place.face or not place.runs_into(hole) }
    }
  }
}

// Whether a place is drilled, or runs into a dowel's hole, a hinge's or an earlier pin's.
spec fn is_taken(
  place: Hole,
  holes: [Hole],
  design: Design,
  parts: [Part],
  dowels: [Dowel],
  hinges: [Hinge],
) -> Bool {
  not is_clear(place, dowels, hinges) or any hole in holes {
    hole == place or (comes_before(hole, place, design, parts) and place.runs_into(hole))
  }
}

spec fn has_all_holes(drilled: Drilled, holes: [Hole], dowels: [Dowel], hinges: [Hinge]) -> Bool {
  every place: Hole {
    drilled.is_in_way_of(place)
      == (not is_clear(place, dowels, hinges) or any hole in holes { place.runs_into(hole) })
  }
}
