// Checks that each end which a split makes in a shelf is held up.

import ./design { Design }
import ./dowels { Dowel }
import ./footing { can_stand }
import ./geometry { Face }
import ./part { Part }
import ./spans { is_held_near, rests_on }

// Whether none of the first `count` parts has a split end that nothing holds up.
pub spec fn seams_are_held(count: Int, design: Design, parts: [Part], dowels: [Dowel]) -> Bool {
  every at in 0..min(count, parts.size) {
    not is_in_mid_air(at, :left, design, parts, dowels)
      and not is_in_mid_air(at, :right, design, parts, dowels)
  }
}

// Whether a split made this end of a shelf's part, and no upright that's held up carries it.
spec fn is_in_mid_air(
  shelf: Int,
  end: Face,
  design: Design,
  parts: [Part],
  dowels: [Dowel],
) -> Bool {
  require 0 <= shelf < parts.size

  (any other in parts {
    if end == :left {
      are_shelf_pieces(other, parts[shelf], design)
    } else {
      are_shelf_pieces(parts[shelf], other, design)
    }
  })
    and every upright: Size {
      not (carries(upright, shelf, end, parts, dowels)
        and can_stand(upright, design, parts, dowels))
    }
}

// Whether these are two pieces of one shelf, from left to right.
spec fn are_shelf_pieces(left: Part, right: Part, design: Design) -> Bool {
  design.panels.get(left.panel)?.allowed_span is not none
    and left.panel == right.panel
    and left.finished.x.high <= right.finished.x.low
}

// Whether a shelf's end is doweled to an upright, or lies on one that reaches at least to it.
spec fn carries(upright: Size, shelf: Int, end: Face, parts: [Part], dowels: [Dowel]) -> Bool {
  require 0 <= shelf < parts.size

  if upright >= parts.size { return false }

  (above, below) = (parts[shelf].finished.x, parts[upright].finished.x)
  reaches_end = if end == :left { below.low <= above.low } else { below.high >= above.high }
  (rests_on(parts[shelf], parts[upright]) and reaches_end) or any dowel in dowels {
    dowel.in_edge.part == shelf and dowel.in_edge.face == end and dowel.in_face.part == upright
  }
}

// Whether no piece of a shelf sticks out toward another one, past what holds it up.
pub spec fn overhang_only_outward(design: Design, parts: [Part], dowels: [Dowel]) -> Bool {
  every first, left in parts {
    every second, right in parts {
      if are_shelf_pieces(left, right, design) {
        is_held_near(2 * left.finished.x.high, 0, first, parts, dowels)
          and is_held_near(2 * right.finished.x.low, 0, second, parts, dowels)
      }
    }
  }
}
