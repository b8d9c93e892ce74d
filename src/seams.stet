// Checks that each end which a split makes in a shelf is held up.

import ./design { Design }
import ./dowels { Dowel }
import ./footing { can_stand }
import ./geometry { Face }
import ./order { Refusal, ShelfEnd }
import ./part { Part }
import ./shelves { is_declared_shelf, is_shelf }
import ./spans { all_of, is_held_by, lies_on, rests_on }

// `standing` has the indexes of all of the parts that are held up.
pub fn refuse_unsupported_ends(standing: [Size], design: Design, parts: [Part], dowels: [Dowel])
    fails Refusal {
  proved require every at: Size { standing.has(at) == can_stand(at, design, parts, dowels) }
  claim succeeds == seams_are_held(design, parts, dowels)
  claim if fails refusal { names_unsupported_end(refusal, design, parts, dowels) }

  doweled = ends_doweled_to(Set.of(standing), dowels)
  for at, shelf in parts {
    invariant seams_are_held_before(at, design, parts, dowels)

    if not is_shelf(shelf, design) { continue }
    for end in [Face.left, :right] {
      is_held =
        doweled.has((at, end)) or standing.any(upright => lies_on_at(end, shelf, parts[upright]))
      prove is_held == is_end_held(at, end, design, parts, dowels)
      if not is_held and is_made_by_split(end, shelf, parts) {
        fail :unsupported_end(ShelfEnd { shelf: shelf.name, end })
      }
    }
  }
}

// The index and face of each edge that's doweled into one of these parts.
fn ends_doweled_to(receivers: Set<Size>, dowels: [Dowel]) -> Set<(Size, Face)> {
  claim every part: Size, face: Face {
    result.has((part, face)) == any dowel in dowels {
      dowel.in_edge.part == part
        and dowel.in_edge.face == face
        and receivers.has(dowel.in_face.part)
    }
  }

  holding = dowels.filter(dowel => receivers.has(dowel.in_face.part))
  Set.of(holding.map(dowel => (dowel.in_edge.part, dowel.in_edge.face)))
}

// A split made each end that has more of its panel beyond it.
fn is_made_by_split(end: Face, shelf: Part, parts: [Part]) -> Bool {
  parts.any(other => shelf.finished.gap_to(other.finished, end) >= 0 and other.panel == shelf.panel)
}

fn lies_on_at(end: Face, shelf: Part, upright: Part) -> Bool {
  lies_on(shelf, upright)
    and upright.finished.x.low <= shelf.finished.position_of(end) <= upright.finished.x.high
}

// Whether no part has a split end that nothing holds up.
pub spec fn seams_are_held(design: Design, parts: [Part], dowels: [Dowel]) -> Bool {
  seams_are_held_before(parts.size, design, parts, dowels)
}

// The same, of just the first `count` parts.
spec fn seams_are_held_before(count: Int, design: Design, parts: [Part], dowels: [Dowel]) -> Bool {
  every at in 0..min(count, parts.size) {
    not is_in_mid_air(at, :left, design, parts, dowels)
      and not is_in_mid_air(at, :right, design, parts, dowels)
  }
}

// Whether a refusal names the first split end that nothing holds up.
pub spec fn names_unsupported_end(
  refusal: Refusal,
  design: Design,
  parts: [Part],
  dowels: [Dowel],
) -> Bool {
  refusal is :unsupported_end(named) and any at, shelf in parts {
    named.shelf == shelf.name
      and is_in_mid_air(at, named.end, design, parts, dowels)
      and seams_are_held_before(at, design, parts, dowels)
      and named.end
        == if is_in_mid_air(at, :left, design, parts, dowels) { Face.left } else { :right }
  }
}

// Whether a split made this end of a shelf's part, and no upright that's held up carries it.
spec fn is_in_mid_air(
  shelf: Int,
  end: Face,
  design: Design,
  parts: [Part],
  dowels: [Dowel],
) -> Bool {
  require 0 <= shelf < parts.size

  (any other in parts {
    if end == :left {
      are_shelf_pieces(other, parts[shelf], design)
    } else {
      are_shelf_pieces(parts[shelf], other, design)
    }
  }) and not is_end_held(shelf, end, design, parts, dowels)
}

spec fn is_end_held(shelf: Int, end: Face, design: Design, parts: [Part], dowels: [Dowel]) -> Bool {
  require 0 <= shelf < parts.size

  any upright: Size {
    carries(upright, shelf, end, parts, dowels) and can_stand(upright, design, parts, dowels)
  }
}

// Whether these are two pieces of one shelf, from left to right.
spec fn are_shelf_pieces(left: Part, right: Part, design: Design) -> Bool {
  is_declared_shelf(left, design)
    and left.panel == right.panel
    and left.finished.x.high <= right.finished.x.low
}

// Whether a shelf's end is doweled to an upright, or lies on one that reaches at least to it.
spec fn carries(upright: Size, shelf: Int, end: Face, parts: [Part], dowels: [Dowel]) -> Bool {
  require 0 <= shelf < parts.size

  if upright >= parts.size { return false }

  (above, below) = (parts[shelf].finished.x, parts[upright].finished.x)
  reaches_end = if end == :left { below.low <= above.low } else { below.high >= above.high }
  (rests_on(parts[shelf], parts[upright]) and reaches_end) or any dowel in dowels {
    dowel.in_edge.part == shelf and dowel.in_edge.face == end and dowel.in_face.part == upright
  }
}

// Whether no piece of a shelf sticks out toward another one, past what holds it up.
pub spec fn overhang_only_outward(design: Design, parts: [Part], dowels: [Dowel]) -> Bool {
  every first, left in parts {
    every second, right in parts {
      if are_shelf_pieces(left, right, design) {
        is_held_by(all_of(parts), 2 * left.finished.x.high, 0, first, parts, dowels)
          and is_held_by(all_of(parts), 2 * right.finished.x.low, 0, second, parts, dowels)
      }
    }
  }
}

pub proof fn held_seams_do_not_overhang(design: Design, parts: [Part], dowels: [Dowel]) {
  require seams_are_held(design, parts, dowels)
  require every dowel in dowels { dowel.is_sound(parts, design.drilling) }
  claim overhang_only_outward(design, parts, dowels)

  prove every upright: Size, shelf: Int, end: Face {
    if 0 <= shelf < parts.size and end.axis == :x and carries(upright, shelf, end, parts, dowels) {
      is_held_by(all_of(parts), 2 * parts[shelf].finished.position_of(end), 0, shelf, parts, dowels)
    }
  }
}
