// Drills the joints. Each dowel's two holes are worked out from one point in the cabinet.

import ./contacts {
  Contact, are_touching, clearance, contacts_of, is_closed, is_open, joins, names_open_joint,
}
import ./design { Drilling, Joint, lines_are_a_pitch_apart }
import ./geometry { Axis, Block, Extent, Face, Length, Point, radius }
import ./hole { Hole }
import ./order { Pair, Refusal }
import ./part { Part }

// The two holes that one dowel goes into.
pub data Dowel { in_edge: Hole, in_face: Hole }

// A long joint has a dowel on at least every eighth grid line that's free.
const most_lines_per_dowel = 8

pub fn drill(joints: [Joint], parts: [Part], drilling: Drilling) -> List<Dowel> fails Refusal {
  claim if succeeds { are_sound(result, parts, drilling) }
  claim if succeeds { are_joined(joints, parts, result) }
  claim if fails refusal { names_failed_joint(refusal, joints, parts, drilling) }

  var dowels = List<Dowel>()
  for done, joint in joints {
    contacts = contacts_of(joint, parts)
    for at, contact in contacts {
      invariant every dowel in dowels { dowel.is_for(joints[..=done], parts) }
      invariant every earlier in joints[..done] { is_doweled(earlier, parts, dowels) }
      invariant every each in contacts[..at] {
        has_two(dowels, each.board, each.face, each.receiver)
      }

      invariant every dowel in dowels {
        dowel.is_for(joints[..done], parts)
          or any each in contacts[..at] { dowel.links(each.board, each.face, each.receiver) }
      }

      prove are_drilled_before(dowels, contact, joints[..done], joint, parts)
      drill_row(edit dowels, contact, parts, drilling)
    }
  }

  dowels
}

// Uses the first and last free grid lines, and spreads any more dowels between them. Shelves on the
// two sides of a divider end up on different lines if their holes would otherwise meet.
fn drill_row(edit dowels: List<Dowel>, contact: Contact, parts: [Part], drilling: Drilling)
    fails Refusal {
  proved require are_sound(dowels, parts, drilling) and contact.is_flush(parts)
  claim are_sound(dowels, parts, drilling)
  claim succeeds == has_room(contact, parts, drilling, old dowels)
  claim if fails refusal { contact.is_named_by(refusal, parts) }
  claim (old dowels).is_prefix_of(dowels)
  claim every at in (old dowels).size..dowels.size {
    dowels[at].links(contact.board, contact.face, contact.receiver)
  }

  claim if succeeds {
    has_two(dowels, contact.board, contact.face, contact.receiver)
  }

  free = clear_of(places_along(contact, parts, drilling), dowels)

  prove if free.size >= 2 {
    free[0] != free[1]
      and fits(free[0], contact, parts, drilling, dowels)
      and fits(free[1], contact, parts, drilling, dowels)
  }

  // A board would turn on a single dowel.
  if free.size < 2 {
    fail :loose_joint(Pair {
      first: parts[contact.board].name,
      second: parts[contact.receiver].name,
    })
  }

  chosen = spread_to(free.size - 1)
  for at, dowel in free {
    invariant every later in at..free.size { free[later].misses_all(dowels) }
    invariant dowels.size
      >= (old dowels).size + (if at > 0 { 1 } else { 0 }) + (if at == free.size { 1 } else { 0 })

    if chosen.has(at) { dowels.push(dowel) }
  }

  prove dowels[dowels.size - 2].links(contact.board, contact.face, contact.receiver)
}

// The fewest evenly spread indexes from 0 to `last` that keep to `most_lines_per_dowel`.
fn spread_to(last: Size) -> Set<Int> {
  require last > 0
  claim result.has(0) and result.has(last)

  steps = last.ceil_div(most_lines_per_dowel)
  Set.of(
    List.filled_by(
      steps + 1,
      step => last.mul_div(step, steps, :down) else panic("it's at most `last`"),
    )
  )
}

// A dowel for each grid line of a contact where one fits.
fn places_along(contact: Contact, parts: [Part], drilling: Drilling) -> List<Dowel> {
  proved require contact.is_flush(parts)
  claim are_sound(result, parts, drilling)
  claim every dowel: Dowel {
    result.has(dowel)
      == (dowel.is_sound(parts, drilling)
        and dowel.links(contact.board, contact.face, contact.receiver))
  }

  (board, receiver, row) = (parts[contact.board], parts[contact.receiver], contact.row)

  // A hole that's any closer to the end of a board would split it.
  first = max(board.blank.along(row).low, receiver.blank.along(row).low) + drilling.diameter
  last = min(board.blank.along(row).high, receiver.blank.along(row).high) - drilling.diameter

  var places = List<Dowel>(), place = drilling.line_from(first)
  while place <= last {
    invariant place >= first and drilling.has_line_at(place) and are_sound(places, parts, drilling)
    invariant every dowel in places { dowel.reach(row) < place - radius(drilling.diameter) }
    invariant every dowel in places { dowel.links(contact.board, contact.face, contact.receiver) }
    invariant every dowel: Dowel {
      if dowel.is_sound(parts, drilling)
          and dowel.links(contact.board, contact.face, contact.receiver) {
        places.has(dowel) or dowel.in_edge.position(parts, row) >= place
      }
    }

    proof lines_are_a_pitch_apart(drilling, place)
    if dowel_at(contact, place, parts, drilling) is some(dowel) { places.push(dowel) }
    place += drilling.pitch
  }

  places
}

// The places that no dowel so far is in the way of. Comparing each with only the dowels near its
// row is what keeps a very large order from taking minutes.
//
// Hinges and pins ask `Drilled` instead, which only sorts a part's holes by height. That suits
// them, since they run up a part. But all of the dowels in a top or a bottom are at one height, so
// using it here makes the sample's largest order three to four times as slow.
fn clear_of(places: [Dowel], drilled: [Dowel]) -> List<Dowel> {
  claim result == places.filter(dowel => dowel.misses_all(drilled))

  row = bounds_of(places) else return []
  nearby =
    drilled.filter(other => other.in_edge.block.touches(row) or other.in_face.block.touches(row))
  places.filter(dowel => dowel.misses_all(nearby))
}

fn bounds_of(dowels: [Dowel]) -> Block? {
  claim (result is none) == dowels.is_empty()

  claim if result is some(bounds) {
    every dowel in dowels {
      bounds.contains(dowel.in_edge.block) and bounds.contains(dowel.in_face.block)
    }
  }

  var bounds = (try dowels.first()).in_edge.block
  for dowel in dowels {
    bounds = bounds.union(dowel.in_edge.block).union(dowel.in_face.block)
  }

  bounds
}

// The dowel at one place along a contact, in the middle of the board, unless a hole would break
// out.
fn dowel_at(contact: Contact, place: Length, parts: [Part], drilling: Drilling) -> Dowel? {
  proved require contact.is_flush(parts) and drilling.has_line_at(place)
  proved require is_inside(place, parts[contact.board].blank.along(contact.row), drilling.diameter)
  proved require is_inside(
    place,
    parts[contact.receiver].blank.along(contact.row),
    drilling.diameter,
  )
  claim if result is some(dowel) { dowel.is_sound(parts, drilling) }

  // No other dowel would be sound there.
  claim every dowel: Dowel {
    if dowel.is_sound(parts, drilling)
        and dowel.links(contact.board, contact.face, contact.receiver)
        and dowel.in_edge.position(parts, contact.row) == place {
      result == dowel
    }
  }

  (board, face) = (parts[contact.board], contact.face)
  thickness = board.finished.along(board.across)
  center = Point { x: place, y: place, z: place }
    .moved(board.across, (thickness.low + thickness.high) / 2)
    .moved(face.axis, board.finished.position_of(face))

  Drilling { diameter, edge_depth, face_depth, .. } = drilling
  Dowel {
    in_edge: try Hole.at(center, parts, contact.board, face, diameter, edge_depth),
    in_face: try Hole.at(center, parts, contact.receiver, face.opposite(), diameter, face_depth),
  }
}

fn Dowel.misses_all(self, others: [Dowel]) -> Bool {
  claim result == every other in others { not @runs_into(other) }

  others.all(other => not @runs_into(other))
}

fn Dowel.runs_into(self, other: Dowel) -> Bool {
  claim result == any mine in [@in_edge, @in_face] {
    any theirs in [other.in_edge, other.in_face] {
      mine.part == theirs.part and mine.block.touches(theirs.block)
    }
  }

  @in_edge.runs_into(other.in_edge)
    or @in_edge.runs_into(other.in_face)
    or @in_face.runs_into(other.in_edge)
    or @in_face.runs_into(other.in_face)
}

// Whether every dowel is sound, and no two of them run into each other.
pub spec fn are_sound(dowels: [Dowel], parts: [Part], drilling: Drilling) -> Bool {
  every at, dowel in dowels {
    dowel.is_sound(parts, drilling)
      and every earlier in 0..at { not dowel.runs_into(dowels[earlier]) }
  }
}

// Whether the holes face each other at one point, and neither breaks out of its part. That point is
// in the middle of the board's edge, on a grid line, and a diameter from the ends of both boards.
pub spec fn Dowel.is_sound(self, parts: [Part], drilling: Drilling) -> Bool {
  @in_edge.is_sound(parts)
    and @in_face.is_sound(parts)
    and @in_face.face == @in_edge.face.opposite()
    and @in_edge.diameter == drilling.diameter
    and @in_face.diameter == drilling.diameter
    and @in_edge.depth == drilling.edge_depth
    and @in_face.depth == drilling.face_depth
    and @in_edge.face.axis != parts[@in_edge.part].across
    and every axis: Axis {
      (board, receiver) = (parts[@in_edge.part], parts[@in_face.part])
      position = @in_edge.position(parts, axis)
      position == @in_face.position(parts, axis)
        and if axis == board.across {
          position == (board.finished.along(axis).low + board.finished.along(axis).high) / 2
        } else if axis != @in_edge.face.axis {
          drilling.has_line_at(position)
            and is_inside(position, board.blank.along(axis), drilling.diameter)
            and is_inside(position, receiver.blank.along(axis), drilling.diameter)
        }
    }
}

spec fn is_inside(position: Int, extent: Extent, margin: Int) -> Bool {
  extent.low + margin <= position <= extent.high - margin
}

spec fn Dowel.reach(self, axis: Axis) -> Int {
  max(@in_edge.block.along(axis).high, @in_face.block.along(axis).high)
}

// Whether every joint has its dowels, and there are no others.
pub spec fn are_joined(joints: [Joint], parts: [Part], dowels: [Dowel]) -> Bool {
  (every joint in joints { is_doweled(joint, parts, dowels) })
    and every dowel in dowels { dowel.is_for(joints, parts) }
}

// Whether a joint's parts touch where they should, and have at least two dowels wherever they do.
spec fn is_doweled(joint: Joint, parts: [Part], dowels: [Dowel]) -> Bool {
  is_closed(joint, parts) and every board in 0..parts.size {
    every receiver in 0..parts.size {
      if joins(joint, parts[board], parts[receiver]) {
        has_two(dowels, board, joint.edge.face, receiver)
      }
    }
  }
}

// A panel that ends at a part that it's joined to, or runs past one, is never left without dowels.
pub proof fn no_joint_is_skipped(
  joints: [Joint],
  parts: [Part],
  dowels: [Dowel],
  joint: Joint,
  receiver: Part,
) {
  spec pieces = parts.filter(part => part.panel == joint.edge.panel)

  require are_joined(joints, parts, dowels) and joints.has(joint)
  require parts.has(receiver) and receiver.panel == joint.into
  require any piece in pieces { clearance(piece, joint.edge.face, receiver) >= 0 }
  require any piece in pieces { clearance(piece, joint.edge.face, receiver) <= 0 }

  claim any dowel in dowels {
    dowel.is_for([joint], parts)
      and clearance(parts[dowel.in_edge.part], joint.edge.face, receiver) == 0
  }

  face = joint.edge.face
  prove is_closed(joint, parts)
  if pieces.first_where(piece => clearance(piece, face, receiver) > 0) is some(short) {
    prove parts.has(short) and not is_open(joint, short, receiver, parts)
  }

  if parts.find_where(
    piece => piece.panel == joint.edge.panel and clearance(piece, face, receiver) == 0
  ) is some(board) {
    prove not is_open(joint, parts[board], receiver, parts)
    if parts.find_where(other => joins(joint, parts[board], other)) is some(other) {
      prove has_two(dowels, board, face, other)
    }
  }
}

spec fn has_two(dowels: [Dowel], board: Int, face: Face, receiver: Int) -> Bool {
  any at in 1..dowels.size {
    dowels[at - 1].links(board, face, receiver) and dowels[at].links(board, face, receiver)
  }
}

spec fn Dowel.links(self, board: Int, face: Face, receiver: Int) -> Bool {
  @in_edge.part == board and @in_edge.face == face and @in_face.part == receiver
}

spec fn Dowel.is_for(self, joints: [Joint], parts: [Part]) -> Bool {
  @in_edge.part < parts.size and @in_face.part < parts.size and any joint in joints {
    joint.edge.face == @in_edge.face and joins(joint, parts[@in_edge.part], parts[@in_face.part])
  }
}

// Whether a refusal rightly says that two parts of a joint don't touch, or that two which do have
// no room for two dowels beside some that could have been drilled before theirs.
pub spec fn names_failed_joint(
  refusal: Refusal,
  joints: [Joint],
  parts: [Part],
  drilling: Drilling,
) -> Bool {
  any at, joint in joints {
    names_open_joint(refusal, joint, parts) or any contact: Contact, drilled: List<Dowel> {
      contact.is_of(joint, parts)
        and contact.is_named_by(refusal, parts)
        and are_touching(parts[contact.board], parts[contact.receiver])
        and are_sound(drilled, parts, drilling)
        and are_drilled_before(drilled, contact, joints[..at], joint, parts)
        and not has_room(contact, parts, drilling, drilled)
    }
  }
}

// Whether each dowel is for an earlier joint, or for two other parts of the contact's own.
spec fn are_drilled_before(
  dowels: [Dowel],
  contact: Contact,
  earlier: [Joint],
  joint: Joint,
  parts: [Part],
) -> Bool {
  every dowel in dowels {
    dowel.is_for(earlier, parts)
      or (dowel.is_for([joint], parts)
        and not dowel.links(contact.board, contact.face, contact.receiver))
  }
}

spec fn has_room(contact: Contact, parts: [Part], drilling: Drilling, drilled: [Dowel]) -> Bool {
  any first: Dowel, second: Dowel {
    first != second
      and fits(first, contact, parts, drilling, drilled)
      and fits(second, contact, parts, drilling, drilled)
  }
}

spec fn fits(
  dowel: Dowel,
  contact: Contact,
  parts: [Part],
  drilling: Drilling,
  drilled: [Dowel],
) -> Bool {
  dowel.is_sound(parts, drilling)
    and dowel.links(contact.board, contact.face, contact.receiver)
    and every other in drilled { not dowel.runs_into(other) }
}
