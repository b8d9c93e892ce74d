// Checks that each shelf is held up often enough along its length.

import ./design { Design }
import ./dowels { Dowel }
import ./geometry { Extent, Length }
import ./order { LongSpan, Refusal }
import ./part { Part }

pub fn refuse_long_spans(design: Design, parts: [Part], dowels: [Dowel]) fails Refusal {
  proved require every dowel in dowels { dowel.in_face.part < parts.size }
  claim if succeeds { are_held_up(design, parts, dowels) }

  for at, shelf in parts {
    allowed = design.panels.get(shelf.panel)?.allowed_span else continue
    span = longest_span(shelf.finished.x, supports_of(at, parts, dowels))
      else fail :unsupported(shelf.name)
    if span > allowed {
      fail :long_span(LongSpan { shelf: shelf.name, span, allowed })
    }
  }
}

// Where the uprights are that a shelf lies on or has an end joined to. One that only touches its
// end, or stands on top of it, doesn't hold it up.
fn supports_of(shelf: Size, parts: [Part], dowels: [Dowel]) -> List<Extent> {
  proved require shelf < parts.size and every dowel in dowels { dowel.in_face.part < parts.size }

  under = parts.filter_map(part => if lies_on(parts[shelf], part) { part.finished.x } else { none })
  joined = dowels.filter(dowel => dowel.in_edge.part == shelf and dowel.in_edge.face.axis == :x)
  under + joined.map(dowel => parts[dowel.in_face.part].finished.x)
}

// An upright under just the front or the back would let the shelf tip, so it has to cross the
// middle.
fn lies_on(shelf: Part, upright: Part) -> Bool {
  (above, below) = (shelf.finished, upright.finished)
  upright.across == :x
    and below.y.high == above.y.low
    and below.x.overlaps(above.x)
    and 2 * below.z.low < above.z.low + above.z.high < 2 * below.z.high
}

// The longest clear stretch between two supports, or none if there's no support. An overhang counts
// double, since it sags about as much as a span of twice its length.
fn longest_span(shelf: Extent, supports: [Extent]) -> Int? {
  claim (result is none) == supports.is_empty()
  claim if result is some(span) { is_covered(2 * shelf.low, 2 * shelf.high, supports, span) }

  var furthest = try supports.min_by(support => support.low)
  var longest = max(0, 2 * (furthest.low - shelf.low))
  for support in supports.sorted_by(support => support.low) {
    invariant longest >= 0 and supports.has(furthest)
    invariant is_covered(2 * shelf.low, 2 * furthest.high, supports, longest)

    longest = max(longest, support.low - furthest.high)
    if support.high > furthest.high { furthest = support }
  }

  max(longest, 2 * (shelf.high - furthest.high))
}

spec fn is_covered(first: Int, last: Int, supports: [Extent], span: Int) -> Bool {
  every point in first..=last {
    any support in supports { is_near(point, support, span) }
  }
}

// Whether a point is within half of `span` of a support. Points are counted in twentieths of a
// millimeter, so that the middle of every span is one.
spec fn is_near(point: Int, support: Extent, span: Int) -> Bool {
  2 * support.low - span <= point <= 2 * support.high + span
}

// Whether every point along every shelf is within half of its allowed span of what holds it up.
pub spec fn are_held_up(design: Design, parts: [Part], dowels: [Dowel]) -> Bool {
  every at, shelf in parts {
    if design.panels.get(shelf.panel)?.allowed_span is some(span) {
      every point in 2 * shelf.finished.x.low..=2 * shelf.finished.x.high {
        is_held_near(point, span, at, parts, dowels)
      }
    }
  }
}

spec fn is_held_near(point: Int, span: Int, shelf: Int, parts: [Part], dowels: [Dowel]) -> Bool {
  require 0 <= shelf < parts.size

  (any part in parts {
    lies_on(parts[shelf], part) and is_near(point, part.finished.x, span)
  })
    or any dowel in dowels {
      dowel.in_edge.part == shelf
        and dowel.in_edge.face.axis == :x
        and dowel.in_face.part < parts.size
        and is_near(point, parts[dowel.in_face.part].finished.x, span)
    }
}
