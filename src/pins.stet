// Drills the rows of holes for shelf pins. They come last, so they can't move a dowel or a hinge.

import ./design { Design, Drilling, pin_depth }
import ./dowels { Dowel }
import ./drilled { Drilled }
import ./geometry { Face, Length, Point }
import ./hinge { Hinge }
import ./hole { Hole }
import ./part { Part }

const pin_diameter = 50
const row_setback = 370
const end_margin = 1000

// One of the two rows in a face. The part is given by its index.
data Row { part: Size, face: Face, is_at_back: Bool } where face.axis == :x

pub fn drill_pin_holes(
  design: Design,
  parts: [Part],
  dowels: [Dowel],
  hinges: [Hinge],
) -> List<Hole> {
  rows = rows_of(design, parts)

  // A kit without pin holes doesn't pay for sorting its holes by part.
  if rows.is_empty() { return [] }

  var holes = List<Hole>(), drilled = Drilled(dowels, hinges)
  for row in rows {
    for hole in places_along(row, parts, design.drilling) {
      if drilled.is_in_way_of(hole) { continue }
      drilled.add(hole)
      holes.push(hole)
    }
  }

  holes
}

// The rows that a design asks for, in the order that the kit lists them.
fn rows_of(design: Design, parts: [Part]) -> List<Row> {
  var rows = List<Row>()
  for at, part in parts {
    panel = design.panels.get(part.panel) else continue
    for face in [Face.left, :right] {
      if not panel.pin_faces.has(face) { continue }
      for is_at_back in [false, true] { rows.push(Row { part: at, face, is_at_back }) }
    }
  }

  rows
}

// A hole for each grid line of a row where one fits in the board, from the lowest up.
fn places_along(row: Row, parts: [Part], drilling: Drilling) -> List<Hole> {
  require row.part < parts.size

  ends = parts[row.part].finished.y
  var places = List<Hole>(), height = drilling.line_from(ends.low + end_margin)
  while height <= ends.high - end_margin {
    if hole_at(height, row, parts) is some(hole) { places.push(hole) }
    height += drilling.pitch
  }

  places
}

fn hole_at(height: Length, row: Row, parts: [Part]) -> Hole? {
  require row.part < parts.size

  upright = parts[row.part].finished
  z = if row.is_at_back { upright.z.high - row_setback } else { upright.z.low + row_setback }
  opening = Point { x: upright.position_of(row.face), y: height, z: try Length.of(z) }
  Hole.at(opening, parts, row.part, row.face, pin_diameter, pin_depth)
}
