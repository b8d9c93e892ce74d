// Finds the parts that each joint holds together.

import ./design { Joint }
import ./geometry { Axis, Face, third_axis }
import ./order { Pair, Refusal }
import ./part { Part }

// Where the edge `face` of one part lies against another, which are given by their indexes. Its
// dowels stand in a line along `row`.
pub data Contact { board: Size, face: Face, receiver: Size, row: Axis }

// A joint is between two panels, and each of those may have several parts.
pub fn contacts_of(joint: Joint, parts: [Part]) -> List<Contact> fails Refusal {
  claim if succeeds {
    every contact in result { contact.is_flush(parts) }
  }

  face = joint.edge.face
  (boards, receivers) = (indexes_of(joint.edge.panel, parts), indexes_of(joint.into, parts))
  for receiver in receivers {
    if stops_short_of(receiver, boards, face, parts) is some(board) {
      fail :loose_joint(Pair { first: parts[board].name, second: parts[receiver].name })
    }
  }

  var contacts = List<Contact>()
  for board in boards {
    if parts[board].across == face.axis { panic("parse only lets an edge be joined") }
    block = parts[board].finished
    level = receivers.filter(
      at => parts[at].finished.position_of(face.opposite()) == block.position_of(face)
    )

    // Of a shelf that's split at its dividers, only the first piece reaches the left side.
    [nearest, ..] = level else continue
    touching = level.filter(at => parts[at].finished.is_in_line_with(block, face.axis))
    if touching.is_empty() {
      fail :loose_joint(Pair { first: parts[board].name, second: parts[nearest].name })
    }

    row = third_axis(parts[board].across, face.axis)
    for receiver in touching { contacts.push(Contact { board, face, receiver, row }) }
  }

  contacts
}

// A panel that has pieces on both sides of a divider has to reach it, but an earlier split may have
// left a gap there. If so, this is the piece that comes closest.
fn stops_short_of(receiver: Size, boards: [Size], face: Face, parts: [Part]) -> Size? {
  require receiver < parts.size and every board in boards { board < parts.size }

  block = parts[receiver].finished
  if not boards.any(at => parts[at].finished.gap_to(block, face) < 0) { return none }

  before = boards.filter(at => parts[at].finished.gap_to(block, face) >= 0)
  closest = try before.min_by(at => parts[at].finished.gap_to(block, face))
  if parts[closest].finished.gap_to(block, face) > 0 { closest } else { none }
}

fn indexes_of(panel: Str, parts: [Part]) -> List<Size> {
  var indexes = List<Size>()
  for at, part in parts {
    if part.panel == panel { indexes.push(at) }
  }

  indexes
}

pub spec fn Contact.is_flush(self, parts: [Part]) -> Bool {
  @board < parts.size
    and @receiver < parts.size
    and parts[@board].across != @face.axis
    and @row == third_axis(parts[@board].across, @face.axis)
    and parts[@board].finished.position_of(@face)
      == parts[@receiver].finished.position_of(@face.opposite())
}
