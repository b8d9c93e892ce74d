// Checks that the uprights which a shelf relies on, for its span or its balance, are held up
// themselves. One that only hangs from the shelf adds to its load.

import ./balance { balances_on, is_balanced_on, is_loose, loose_shelves }
import ./design { Design }
import ./dowels { Dowel }
import ./geometry { Block }
import ./order { Refusal }
import ./part { Part }
import ./shelves { allowed_span, declared_span, is_declared_shelf, is_shelf }
import ./spans { shelves_keep_to_spans, is_support, is_spanned_by, keeps_span_on, supports_of }

// The indexes of all of the parts that are held up, in a sequence in which they could be put up.
pub fn standing_parts(design: Design, parts: [Part], dowels: [Dowel]) -> List<Size> {
  proved require every dowel in dowels { dowel.is_sound(parts, design.drilling) }
  claim are_standing_parts(result, design, parts, dowels)
  claim never panics

  put_up([], design, parts, dowels)
}

// Every shelf has to be held up. If one isn't, this names an upright that it needed.
pub fn refuse_unsupported_uprights(standing: [Size], design: Design, parts: [Part], dowels: [Dowel])
    fails Refusal {
  proved require every dowel in dowels { dowel.is_sound(parts, design.drilling) }
  proved require shelves_keep_to_spans(design, parts, dowels)
  proved require are_standing_parts(standing, design, parts, dowels)
  claim succeeds == shelves_stand(design, parts, dowels)
  claim if fails refusal { names_unsupported_upright(refusal, design, parts, dowels) }
  claim never panics

  for at, shelf in parts {
    if not is_shelf(shelf, design) or standing.has(at) { continue }

    supports = supports_of(at, parts, dowels)
    prove not is_carried(at, standing, design, parts, dowels)
    prove any upright: Size {
      is_support(upright, at, parts, dowels) and not standing.has(upright)
    }

    unsupported = supports.first_where(upright => not standing.has(upright))
      else panic("a shelf stands if all of its supports do")
    fail :unsupported(parts[unsupported].name)
  }
}

pub fn refuse_tipping(standing: [Size], design: Design, parts: [Part], dowels: [Dowel])
    fails Refusal {
  proved require every dowel in dowels { dowel.is_sound(parts, design.drilling) }
  proved require are_standing_parts(standing, design, parts, dowels)
  claim succeeds == shelves_balance(design, parts, dowels)
  claim if fails refusal { names_tipping_shelf(refusal, design, parts, dowels) }

  loose = loose_shelves(design, parts, dowels)
  if loose.is_empty() { return }

  steady = put_up(loose, design, parts, dowels)
  fallen = loose.filter(at => not steady.has(at))
  first = fallen.first() else return

  // A balanced shelf falls with the one under it, but isn't to blame.
  blamed = fallen.first_where(at => tips_by_itself(at, standing, design, parts, dowels)) else first
  fail :tips(parts[blamed].name)
}

// Whether a shelf would tip even if no other could. One that balances on the parts before it in
// `standing` wouldn't, which saves putting the cabinet up again for most of them.
fn tips_by_itself(
  shelf: Size,
  standing: [Size],
  design: Design,
  parts: [Part],
  dowels: [Dowel],
) -> Bool {
  proved require every at in standing { at < parts.size }
  proved require every dowel in dowels { dowel.is_sound(parts, design.drilling) }

  if standing.find(shelf) is some(step) and balances_on(standing[..step], parts[shelf], parts) {
    return false
  }

  not put_up([shelf], design, parts, dowels).has(shelf)
}

// The indexes of all of the parts that can be put up, in a sequence that would work. Only the
// shelves in `can_tip` have to balance.
fn put_up(can_tip: [Size], design: Design, parts: [Part], dowels: [Dowel]) -> List<Size> {
  proved require every dowel in dowels { dowel.is_sound(parts, design.drilling) }
  claim can_be_put_up(result, design, parts, dowels) and keeps_balanced(result, can_tip, parts)
  claim is_stuck(result, parts.size, can_tip, design, parts, dowels)
  claim every other: List<Size> {
    if can_be_put_up(other, design, parts, dowels) and keeps_balanced(other, can_tip, parts) {
      every at in other { result.has(at) }
    }
  } by {
    none_are_missed(result, other, can_tip, design, parts, dowels)
  }

  uprights = uprights_of(parts)
  joined = Set.of(dowels.map(dowel => (dowel.in_edge.part, dowel.in_face.part)))
  var standing = List<Size>()
  loop {
    count = standing.size
    for at in 0..parts.size {
      invariant if standing.size == count { is_stuck(standing, at, can_tip, design, parts, dowels) }

      if not standing.has(at)
          and would_stay(at, standing, uprights, joined, design, parts, dowels)
          and (not can_tip.has(at) or balances_on(standing, parts[at], parts)) {
        standing.push(at)
      }
    }

    if standing.size == count { return standing }
  }
}

fn would_stay(
  at: Size,
  standing: [Size],
  uprights: [Block],
  joined: Set<(Size, Size)>,
  design: Design,
  parts: [Part],
  dowels: [Dowel],
) -> Bool {
  proved require at < parts.size and every other in standing { other < parts.size }
  proved require uprights == uprights_of(parts)
  proved require every board: Size, receiver: Size {
    joined.has((board, receiver)) == is_doweled_into(board, receiver, dowels)
  }

  proved require every dowel in dowels { dowel.is_sound(parts, design.drilling) }
  claim result == is_carried(at, standing, design, parts, dowels)

  if allowed_span(parts[at], design) is some(span) {
    return keeps_span_on(standing, span, at, parts, dowels)
  }

  is_held_by_the_room(parts[at], uprights)
    or standing.any(other => stands_on(parts[at], parts[other]))
    or standing.any(other => joined.has((at, other)) or joined.has((other, at)))
}

// Whether a part is held up, which means that it's among some that can be put up one at a time.
pub spec fn can_stand(at: Size, design: Design, parts: [Part], dowels: [Dowel]) -> Bool {
  any sequence: List<Size> {
    can_be_put_up(sequence, design, parts, dowels) and sequence.has(at)
  }
}

// Whether these are all of the parts that are held up, in a sequence that would work.
spec fn are_standing_parts(
  standing: [Size],
  design: Design,
  parts: [Part],
  dowels: [Dowel],
) -> Bool {
  can_be_put_up(standing, design, parts, dowels)
    and is_stuck(standing, parts.size, [], design, parts, dowels)
    and every at: Size { standing.has(at) == can_stand(at, design, parts, dowels) }
}

// Whether every shelf is among some parts that can be put up one at a time.
pub spec fn shelves_stand(design: Design, parts: [Part], dowels: [Dowel]) -> Bool {
  any sequence: List<Size> {
    can_be_put_up(sequence, design, parts, dowels) and every at, part in parts {
      if is_declared_shelf(part, design) { sequence.has(at) }
    }
  }
}

// Whether every loose shelf is among some parts that can be put up without any of them tipping.
pub spec fn shelves_balance(design: Design, parts: [Part], dowels: [Dowel]) -> Bool {
  any sequence: List<Size> {
    is_steady(sequence, design, parts, dowels) and every at in 0..parts.size {
      if is_loose(at, design, parts, dowels) { sequence.has(at) }
    }
  }
}

// Whether these parts can be put up in turn, with each loose shelf balanced on the ones before it.
spec fn is_steady(sequence: [Size], design: Design, parts: [Part], dowels: [Dowel]) -> Bool {
  can_be_put_up(sequence, design, parts, dowels) and every step, at in sequence {
    if is_loose(at, design, parts, dowels) { is_balanced_on(sequence[..step], parts[at], parts) }
  }
}

// Whether each of these parts needs only the ones before it, so that no two rely on each other.
spec fn can_be_put_up(sequence: [Size], design: Design, parts: [Part], dowels: [Dowel]) -> Bool {
  every step, at in sequence { is_carried(at, sequence[..step], design, parts, dowels) }
}

// A shelf needs enough of the standing parts to keep to its span. Any other part only needs one to
// stand on or be doweled to.
spec fn is_carried(
  at: Size,
  standing: [Size],
  design: Design,
  parts: [Part],
  dowels: [Dowel],
) -> Bool {
  if at >= parts.size { return false }
  if declared_span(parts[at], design) is some(span) {
    return is_spanned_by(standing, span, at, parts, dowels)
  }

  is_held_by_the_room(parts[at], uprights_of(parts)) or any other in standing {
    other < parts.size
      and (stands_on(parts[at], parts[other])
        or is_doweled_into(at, other, dowels)
        or is_doweled_into(other, at, dowels))
  }
}

spec fn is_doweled_into(board: Size, receiver: Size, dowels: [Dowel]) -> Bool {
  any dowel in dowels {
    dowel.in_edge.part == board and dowel.in_face.part == receiver
  }
}

// A design doesn't say whether the floor, legs or a wall holds the cabinet. So that's taken on
// trust for its outermost uprights, and for whatever reaches as low as its lowest one.
fn is_held_by_the_room(part: Part, uprights: [Block]) -> Bool {
  block = part.finished
  is_outermost = uprights.all(other => block.x.low <= other.x.low)
    or uprights.all(other => block.x.high >= other.x.high)
  (part.across == :x and is_outermost) or uprights.all(other => block.y.low <= other.y.low)
}

fn uprights_of(parts: [Part]) -> List<Block> {
  parts.filter_map(part => if part.across == :x { part.finished } else { none })
}

fn stands_on(part: Part, other: Part) -> Bool {
  // Somewhere, the other's material ends right beneath the part's bottom face.
  claim result == any x: Int, z: Int { is_footed_at(x, z, part.finished, other.finished) }

  // If there's any such place, the left front corner of what they share is one.
  spec left = max(part.finished.x.low, other.finished.x.low)
  spec front = max(part.finished.z.low, other.finished.z.low)
  prove if part.finished.y.low == other.finished.y.high {
    is_footed_at(left, front, part.finished, other.finished)
      == (part.finished.x.overlaps(other.finished.x) and part.finished.z.overlaps(other.finished.z))
  }

  part.finished.y.low == other.finished.y.high and part.finished.is_in_line_with(other.finished, :y)
}

spec fn is_footed_at(x: Int, z: Int, above: Block, below: Block) -> Bool {
  y = above.y.low
  above.fills(x, y, z) and below.fills(x, y - 1, z) and not below.fills(x, y, z)
}

// Whether a refusal names an upright that can't be put up, under or beside a shelf that can't
// either.
pub spec fn names_unsupported_upright(
  refusal: Refusal,
  design: Design,
  parts: [Part],
  dowels: [Dowel],
) -> Bool {
  refusal is :unsupported(name) and any shelf, part in parts {
    is_declared_shelf(part, design) and any upright, support in parts {
      name == support.name
        and is_support(upright, shelf, parts, dowels)
        and every sequence: List<Size> {
          if can_be_put_up(sequence, design, parts, dowels) {
            not sequence.has(upright) and not sequence.has(shelf)
          }
        }
    }
  }
}

// Whether a refusal names a loose shelf that can't be put up without it or another one tipping.
pub spec fn names_tipping_shelf(
  refusal: Refusal,
  design: Design,
  parts: [Part],
  dowels: [Dowel],
) -> Bool {
  refusal is :tips(name) and any at, shelf in parts {
    name == shelf.name and is_loose(at, design, parts, dowels) and every sequence: List<Size> {
      if is_steady(sequence, design, parts, dowels) { not sequence.has(at) }
    }
  }
}

// Whether each shelf in `can_tip` that a sequence has is balanced on the parts before it.
spec fn keeps_balanced(sequence: [Size], can_tip: [Size], parts: [Part]) -> Bool {
  every step, at in sequence {
    if at < parts.size and can_tip.has(at) { is_balanced_on(sequence[..step], parts[at], parts) }
  }
}

// Whether none of the first `count` parts could be added to those that are standing.
spec fn is_stuck(
  standing: [Size],
  count: Size,
  can_tip: [Size],
  design: Design,
  parts: [Part],
  dowels: [Dowel],
) -> Bool {
  every at in 0..count {
    standing.has(at)
      or not is_carried(at, standing, design, parts, dowels)
      or (can_tip.has(at) and not is_balanced_on(standing, parts[at], parts))
  }
}

// Once no part can be added, no other sequence would get any further.
proof fn none_are_missed(
  standing: [Size],
  other: [Size],
  can_tip: [Size],
  design: Design,
  parts: [Part],
  dowels: [Dowel],
) {
  require is_stuck(standing, parts.size, can_tip, design, parts, dowels)
  require can_be_put_up(other, design, parts, dowels) and keeps_balanced(other, can_tip, parts)
  claim every at in other { standing.has(at) }

  if other.last() is some(last) {
    before = other[..other.size - 1]
    none_are_missed(standing, before, can_tip, design, parts, dowels)
  }
}
