// What it takes for a shelf that has no dowel to stay on the uprights under it.

import ./design { Design }
import ./dowels { Dowel }
import ./part { Part }
import ./shelves { is_declared_shelf, is_shelf }
import ./spans { lies_on, rests_on }

// The indexes of the shelves' parts that have no dowel hole, in the kit's order.
pub fn loose_shelves(design: Design, parts: [Part], dowels: [Dowel]) -> List<Size> {
  claim every at: Size { result.has(at) == is_loose(at, design, parts, dowels) }

  boards = Set.of(dowels.map(dowel => dowel.in_edge.part))
  receivers = Set.of(dowels.map(dowel => dowel.in_face.part))
  var loose = List<Size>()
  for at, part in parts {
    if is_shelf(part, design) and not boards.has(at) and not receivers.has(at) { loose.push(at) }
  }

  loose
}

// Whether a shelf's middle is strictly between the outer faces of the standing uprights under it.
pub fn balances_on(standing: [Size], shelf: Part, parts: [Part]) -> Bool {
  proved require every at in standing { at < parts.size }
  claim result == is_balanced_on(standing, shelf, parts)

  under = standing.filter(at => lies_on(shelf, parts[at]))
  twice_middle = shelf.finished.x.low + shelf.finished.x.high
  under.any(at => 2 * parts[at].finished.x.low < twice_middle)
    and under.any(at => twice_middle < 2 * parts[at].finished.x.high)
}

// Whether this is a shelf's part that has no dowel hole.
pub spec fn is_loose(at: Size, design: Design, parts: [Part], dowels: [Dowel]) -> Bool {
  at < parts.size
    and is_declared_shelf(parts[at], design)
    and every dowel in dowels { dowel.in_edge.part != at and dowel.in_face.part != at }
}

// Whether the standing uprights that a shelf lies on reach past its middle on both sides.
pub spec fn is_balanced_on(standing: [Size], shelf: Part, parts: [Part]) -> Bool {
  (left, right) = (shelf.finished.x.low, shelf.finished.x.high)
  (any at in standing {
    at < parts.size
      and rests_on(shelf, parts[at])
      and parts[at].finished.x.low - left < right - parts[at].finished.x.low
  })
    and any at in standing {
      at < parts.size
        and rests_on(shelf, parts[at])
        and parts[at].finished.x.high - left > right - parts[at].finished.x.high
    }
}
