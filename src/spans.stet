// Checks that each shelf has supports often enough along its length. Whether those supports are
// held up themselves is left to footing.stet.

import ./contacts { clearance }
import ./design { Design }
import ./dowels { Dowel }
import ./geometry { Block, Extent, Length }
import ./order { LongSpan, Refusal }
import ./part { Part }
import ./shelves { allowed_span, declared_span }

pub fn refuse_long_spans(design: Design, parts: [Part], dowels: [Dowel]) fails Refusal {
  proved require every dowel in dowels { dowel.is_sound(parts, design.drilling) }
  claim succeeds == shelves_keep_to_spans(design, parts, dowels)
  claim if fails refusal { names_weak_shelf(refusal, design, parts, dowels) }

  for at, shelf in parts {
    allowed = allowed_span(shelf, design) else continue
    supports = extents_of(supports_of(at, parts, dowels), parts)
    prove every support in supports {
      any upright in all_of(parts) {
        is_support(upright, at, parts, dowels) and parts[upright].finished.x == support
      }
    }

    prove if supports.is_empty() {
      every span: Int {
        not is_held_by(all_of(parts), 2 * shelf.finished.x.low, span, at, parts, dowels)
      }
    }

    span = longest_span(shelf.finished.x, supports) else fail :unsupported(shelf.name)
    prove spans_at_most(span, at, parts, dowels)
    if span > allowed {
      prove not spans_at_most(span - 1, at, parts, dowels)
      prove not spans_at_most(allowed, at, parts, dowels)
      fail :long_span(LongSpan { shelf: shelf.name, span, allowed })
    }

    prove spans_at_most(allowed, at, parts, dowels)
  }
}

// Whether those of a shelf's supports that are among `standing` keep it to its allowed span.
pub fn keeps_span_on(
  standing: [Size],
  allowed: Length,
  shelf: Size,
  parts: [Part],
  dowels: [Dowel],
) -> Bool {
  proved require shelf < parts.size and every dowel in dowels { is_seated(dowel, parts) }
  claim result == is_spanned_by(standing, allowed, shelf, parts, dowels)

  supports = extents_of(supports_of(shelf, parts, dowels).filter(at => standing.has(at)), parts)
  prove every support in supports { support.touches(parts[shelf].finished.x) }
  prove every at in standing {
    if is_support(at, shelf, parts, dowels) { supports.has(parts[at].finished.x) }
  }

  prove if supports.is_empty() {
    not is_held_by(standing, 2 * parts[shelf].finished.x.low, allowed, shelf, parts, dowels)
  }

  longest_span(parts[shelf].finished.x, supports) is some(span) and span <= allowed
}

// The indexes of the uprights that a shelf lies on or has an end joined to. One that only touches
// its end, or stands on top of it, isn't a support.
pub fn supports_of(shelf: Size, parts: [Part], dowels: [Dowel]) -> List<Size> {
  proved require shelf < parts.size and every dowel in dowels { is_seated(dowel, parts) }
  claim every at: Size { result.has(at) == is_support(at, shelf, parts, dowels) }
  claim every at in result {
    at < parts.size and parts[at].finished.x.touches(parts[shelf].finished.x)
  }

  var under = List<Size>()
  for at, part in parts {
    if lies_on(parts[shelf], part) { under.push(at) }
  }

  joined = dowels.filter(dowel => dowel.in_edge.part == shelf and dowel.in_edge.face.axis == :x)
  under + joined.map(dowel => dowel.in_face.part)
}

// Where these uprights are along the cabinet's width.
fn extents_of(uprights: [Size], parts: [Part]) -> List<Extent> {
  proved require every at in uprights { at < parts.size }

  uprights.map(at => parts[at].finished.x)
}

// Whether a dowel's edge lies in the same plane as the face that it goes into.
spec fn is_seated(dowel: Dowel, parts: [Part]) -> Bool {
  (board, face, receiver) = (dowel.in_edge.part, dowel.in_edge.face, dowel.in_face.part)
  board < parts.size
    and receiver < parts.size
    and clearance(parts[board], face, parts[receiver]) == 0
}

// An upright under just the front or the back would let the shelf tip, so it has to cross the
// middle.
pub fn lies_on(shelf: Part, upright: Part) -> Bool {
  claim result == rests_on(shelf, upright)

  (above, below) = (shelf.finished, upright.finished)
  prove if below.x.overlaps(above.x) {
    stands_under(max(above.x.low, below.x.low), above, below)
      == (below.y.high == above.y.low
        and 2 * below.z.low < above.z.low + above.z.high < 2 * below.z.high)
  }

  upright.across == :x
    and below.y.high == above.y.low
    and below.x.overlaps(above.x)
    and 2 * below.z.low < above.z.low + above.z.high < 2 * below.z.high
}

// The longest clear stretch between two supports, or none if there's no support. An overhang counts
// double, since it sags about as much as a span of twice its length.
fn longest_span(shelf: Extent, supports: [Extent]) -> Int? {
  claim (result is none) == supports.is_empty()
  claim if result is some(span) { is_covered(2 * shelf.low, 2 * shelf.high, supports, span) }

  // No shorter span would do.
  claim if result is some(span) and span > 0 and supports.all(support => support.touches(shelf)) {
    any point: Int { is_bare(point, shelf, supports, span - 1) }
  }

  var furthest = try supports.min_by(support => support.low)
  var longest = max(0, 2 * (furthest.low - shelf.low))
  rising = supports.sorted_by(support => support.low)

  // The point of the shelf that's furthest from any support so far.
  spec var weakest = 2 * shelf.low
  for at, support in rising {
    invariant every done in rising[..at] { done.high <= furthest.high }
    invariant if longest > 0 and supports.all(each => each.touches(shelf)) {
      is_bare(weakest, shelf, supports, longest - 1)
    }

    invariant longest >= 0 and supports.has(furthest)
    invariant is_covered(2 * shelf.low, 2 * furthest.high, supports, longest)

    // No support lies between these two, so the middle of that stretch is the furthest from any.
    prove every other in rising { other.high <= furthest.high or other.low >= support.low }
    spec weakest = if support.low - furthest.high > longest {
      support.low + furthest.high
    } else {
      weakest
    }

    longest = max(longest, support.low - furthest.high)
    if support.high > furthest.high { furthest = support }
  }

  // The shelf overhangs from its last support.
  prove every other in supports { other.high <= furthest.high }
  prove if shelf.high > furthest.high {
    is_bare(2 * shelf.high, shelf, supports, 2 * (shelf.high - furthest.high) - 1)
  }

  max(longest, 2 * (shelf.high - furthest.high))
}

spec fn is_covered(first: Int, last: Int, supports: [Extent], span: Int) -> Bool {
  every point in first..=last {
    any support in supports { is_near(point, support, span) }
  }
}

spec fn is_bare(point: Int, shelf: Extent, supports: [Extent], span: Int) -> Bool {
  2 * shelf.low <= point <= 2 * shelf.high
    and every support in supports { not is_near(point, support, span) }
}

// Whether a point is within half of `span` of a support. Points are counted in twentieths of a
// millimeter, so that the middle of every span is one.
spec fn is_near(point: Int, support: Extent, span: Int) -> Bool {
  2 * support.low - span <= point <= 2 * support.high + span
}

// Whether every point along every shelf is within half of its allowed span of a support.
pub spec fn shelves_keep_to_spans(design: Design, parts: [Part], dowels: [Dowel]) -> Bool {
  every at, shelf in parts {
    if declared_span(shelf, design) is some(span) { spans_at_most(span, at, parts, dowels) }
  }
}

// Whether a refusal names a shelf that has no support, or one that spans exactly as far as it
// says, which is more than the design allows.
pub spec fn names_weak_shelf(
  refusal: Refusal,
  design: Design,
  parts: [Part],
  dowels: [Dowel],
) -> Bool {
  any at, shelf in parts {
    declared_span(shelf, design) is some(allowed) and match refusal {
      :unsupported(name) => name == shelf.name
        and every span: Int { not spans_at_most(span, at, parts, dowels) }
      :long_span(long) => long.shelf == shelf.name
        and long.allowed == allowed
        and long.span > allowed
        and spans_at_most(long.span, at, parts, dowels)
        and not spans_at_most(long.span - 1, at, parts, dowels)
      else => false
    }
  }
}

// Whether a shelf keeps to a span if all of its supports count, held up or not.
spec fn spans_at_most(span: Int, shelf: Int, parts: [Part], dowels: [Dowel]) -> Bool {
  require 0 <= shelf < parts.size

  is_spanned_by(all_of(parts), span, shelf, parts, dowels)
}

// The index of every part.
pub spec fn all_of(parts: [Part]) -> [Size] {
  claim every at: Size { result.has(at) == (at < parts.size) }

  if parts.is_empty() { [] } else { all_of(parts[..parts.size - 1]) + [parts.size - 1] }
}

// Whether a shelf would keep to a span with only these parts to hold it up.
pub spec fn is_spanned_by(
  standing: [Size],
  span: Int,
  shelf: Int,
  parts: [Part],
  dowels: [Dowel],
) -> Bool {
  require 0 <= shelf < parts.size

  every point in 2 * parts[shelf].finished.x.low..=2 * parts[shelf].finished.x.high {
    is_held_by(standing, point, span, shelf, parts, dowels)
  }
}

// Whether a point along a shelf is within half of a span of a support that's among these parts.
pub spec fn is_held_by(
  standing: [Size],
  point: Int,
  span: Int,
  shelf: Int,
  parts: [Part],
  dowels: [Dowel],
) -> Bool {
  require 0 <= shelf < parts.size

  any at in standing {
    is_support(at, shelf, parts, dowels) and is_near(point, parts[at].finished.x, span)
  }
}

// Whether an upright is one of a shelf's supports: the shelf lies on it, or has an end doweled to
// it.
pub spec fn is_support(upright: Size, shelf: Int, parts: [Part], dowels: [Dowel]) -> Bool {
  require 0 <= shelf < parts.size

  upright < parts.size
    and (rests_on(parts[shelf], parts[upright]) or any dowel in dowels {
      dowel.in_edge.part == shelf
        and dowel.in_edge.face.axis == :x
        and dowel.in_face.part == upright
    })
}

pub spec fn rests_on(shelf: Part, upright: Part) -> Bool {
  (above, below) = (shelf.finished, upright.finished)
  upright.across == :x and any x in above.x.low..above.x.high { stands_under(x, above, below) }
}

// Whether one block's material ends right beneath the other's at `x`, both just in front of the
// middle of its depth and just behind it.
spec fn stands_under(x: Int, above: Block, below: Block) -> Bool {
  (y, middle) = (above.y.low, above.z.low + above.z.high)
  (front, back) = ((middle - 1) / 2, middle / 2)
  below.fills(x, y - 1, front) and below.fills(x, y - 1, back) and not below.fills(x, y, back)
}
