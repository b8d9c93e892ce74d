// Finds the parts that each joint holds together.

import ./design { Joint }
import ./geometry { Axis, Face, third_axis }
import ./order { Pair, Refusal }
import ./part { Part }

// Where the edge `face` of one part lies against another, which are given by their indexes. Its
// dowels stand in a line along `row`.
pub data Contact { board: Size, face: Face, receiver: Size, row: Axis }

// A joint is between two panels, and each of those may have several parts.
pub fn contacts_of(joint: Joint, parts: [Part]) -> List<Contact> fails Refusal {
  claim succeeds == is_closed(joint, parts)
  claim if fails refusal { names_open_joint(refusal, joint, parts) }

  claim if succeeds {
    every contact in result { contact.is_flush(parts) and contact.is_of(joint, parts) }
  }

  claim if succeeds { are_distinct(result) }

  claim if succeeds {
    every board in 0..parts.size {
      every receiver in 0..parts.size {
        if joins(joint, parts[board], parts[receiver]) { has_contact(result, board, receiver) }
      }
    }
  }

  face = joint.edge.face
  (boards, receivers) = (indexes_of(joint.edge.panel, parts), indexes_of(joint.into, parts))
  for done, receiver in receivers {
    invariant every at in receivers[..done] {
      every piece in parts {
        clearance(piece, face, parts[at]) == 0 or not is_open(joint, piece, parts[at], parts)
      }
    }

    if stops_short_of(receiver, boards, face, parts) is some(board) {
      prove is_open(joint, parts[board], parts[receiver], parts)
      fail :not_touching(Pair { first: parts[board].name, second: parts[receiver].name })
    }
  }

  var contacts = List<Contact>()
  for done, board in boards {
    invariant are_distinct(contacts)
      and every contact in contacts { boards[..done].has(contact.board) }

    invariant every at in boards[..done] {
      every receiver in 0..parts.size {
        if joins(joint, parts[at], parts[receiver]) { has_contact(contacts, at, receiver) }
      }
    }

    if parts[board].across == face.axis { panic("parse only lets an edge be joined") }
    block = parts[board].finished
    level = receivers.filter(
      at => parts[at].finished.position_of(face.opposite()) == block.position_of(face)
    )
    prove every at in 0..parts.size {
      level.has(at)
        == (parts[at].panel == joint.into and clearance(parts[board], face, parts[at]) == 0)
    }

    // Of a shelf that's split at its dividers, only the first piece reaches the left side.
    [nearest, ..] = level else continue
    touching = level.filter(at => parts[at].finished.is_in_line_with(block, face.axis))
    prove every at in 0..parts.size { touching.has(at) == joins(joint, parts[board], parts[at]) }
    if touching.is_empty() {
      fail :not_touching(Pair { first: parts[board].name, second: parts[nearest].name })
    }

    row = third_axis(parts[board].across, face.axis)
    added = touching.map(receiver => Contact { board, face, receiver, row })
    prove every at in touching { has_contact(added, board, at) }
    prove are_distinct(level)
    prove are_distinct(touching)
    contacts.append(added)
  }

  contacts
}

// A panel that has pieces on both sides of a divider has to reach it, but an earlier split may have
// left a gap there. If so, this is the piece that comes closest.
fn stops_short_of(receiver: Size, boards: [Size], face: Face, parts: [Part]) -> Size? {
  require receiver < parts.size and every board in boards { board < parts.size }

  claim (result is not none)
    == ((any at in boards { clearance(parts[at], face, parts[receiver]) > 0 })
      and (any at in boards { clearance(parts[at], face, parts[receiver]) < 0 })
      and every at in boards { clearance(parts[at], face, parts[receiver]) != 0 })
  claim if result is some(at) {
    boards.has(at) and clearance(parts[at], face, parts[receiver]) > 0
  }

  block = parts[receiver].finished
  if not boards.any(at => parts[at].finished.gap_to(block, face) < 0) { return none }

  before = boards.filter(at => parts[at].finished.gap_to(block, face) >= 0)
  closest = try before.min_by(at => parts[at].finished.gap_to(block, face))
  if parts[closest].finished.gap_to(block, face) > 0 { closest } else { none }
}

fn indexes_of(panel: Str, parts: [Part]) -> List<Size> {
  claim every at in result { at < parts.size and parts[at].panel == panel }
  claim every at, part in parts {
    if part.panel == panel { result.has(at) }
  }

  claim are_distinct(result)

  var indexes = List<Size>()
  for at, part in parts {
    if part.panel == panel { indexes.push(at) }
  }

  indexes
}

pub spec fn Contact.is_flush(self, parts: [Part]) -> Bool {
  @board < parts.size
    and @receiver < parts.size
    and parts[@board].across != @face.axis
    and @row == third_axis(parts[@board].across, @face.axis)
    and parts[@board].finished.position_of(@face)
      == parts[@receiver].finished.position_of(@face.opposite())
}

pub spec fn Contact.is_of(self, joint: Joint, parts: [Part]) -> Bool {
  @board < parts.size
    and @receiver < parts.size
    and @face == joint.edge.face
    and joins(joint, parts[@board], parts[@receiver])
}

pub spec fn Contact.is_named_by(self, refusal: Refusal, parts: [Part]) -> Bool {
  refusal is :loose_joint(pair)
    and parts.get(@board)?.name == pair.first
    and parts.get(@receiver)?.name == pair.second
}

// Whether these are parts of a joint's two panels, and one's edge lies against the other.
pub spec fn joins(joint: Joint, board: Part, receiver: Part) -> Bool {
  board.panel == joint.edge.panel
    and receiver.panel == joint.into
    and clearance(board, joint.edge.face, receiver) == 0
    and every axis: Axis {
      axis == joint.edge.face.axis
        or board.finished.along(axis).overlaps(receiver.finished.along(axis))
    }
}

// Whether the parts of a joint touch wherever they should.
pub spec fn is_closed(joint: Joint, parts: [Part]) -> Bool {
  every board in parts {
    every receiver in parts { not is_open(joint, board, receiver, parts) }
  }
}

pub spec fn names_open_joint(refusal: Refusal, joint: Joint, parts: [Part]) -> Bool {
  refusal is :not_touching(pair) and any board in parts {
    any receiver in parts {
      pair.first == board.name
        and pair.second == receiver.name
        and is_open(joint, board, receiver, parts)
        and not are_touching(board, receiver)
    }
  }
}

// Whether two parts have more than a line in common, on any of their faces.
pub spec fn are_touching(first: Part, second: Part) -> Bool {
  (a, b) = (first.finished, second.finished)
  (a.x.touches(b.x) and a.y.overlaps(b.y) and a.z.overlaps(b.z))
    or (a.x.overlaps(b.x) and a.y.touches(b.y) and a.z.overlaps(b.z))
    or (a.x.overlaps(b.x) and a.y.overlaps(b.y) and a.z.touches(b.z))
}

// Whether two parts of a joint's panels should touch, and don't. Either the board's edge is level
// with the receiver but lies against nothing, or its panel passes the receiver with a gap there.
pub spec fn is_open(joint: Joint, board: Part, receiver: Part, parts: [Part]) -> Bool {
  if board.panel != joint.edge.panel or receiver.panel != joint.into { return false }

  face = joint.edge.face
  if clearance(board, face, receiver) == 0 {
    every other in parts { not joins(joint, board, other) }
  } else {
    clearance(board, face, receiver) > 0
      and (any piece in parts {
        piece.panel == board.panel and clearance(piece, face, receiver) < 0
      })
      and every piece in parts {
        piece.panel != board.panel or clearance(piece, face, receiver) != 0
      }
  }
}

// The space from a board's face to the receiver, which is negative if the face is past it.
pub spec fn clearance(board: Part, face: Face, receiver: Part) -> Int {
  (from, to) = (board.finished.along(face.axis), receiver.finished.along(face.axis))
  if face.is_high { to.low - from.high } else { from.low - to.high }
}

spec fn has_contact(contacts: [Contact], board: Int, receiver: Int) -> Bool {
  any contact in contacts { contact.board == board and contact.receiver == receiver }
}

spec fn are_distinct<T: Exact + Equal>(items: [T]) -> Bool {
  every i in 0..items.size {
    every j in 0..i { items[j] != items[i] }
  }
}
