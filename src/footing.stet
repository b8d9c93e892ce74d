// Checks that the uprights which a shelf relies on are held up themselves. One that only hangs from
// the shelf adds to its load.

import ./design { Design }
import ./dowels { Dowel }
import ./part { Part }
import ./spans { is_spanned_by }

// Whether every shelf is among some parts that can be put up one at a time.
pub spec fn shelves_stand(design: Design, parts: [Part], dowels: [Dowel]) -> Bool {
  any sequence: List<Size> {
    can_be_put_up(sequence, design, parts, dowels) and every at, part in parts {
      design.panels.get(part.panel)?.allowed_span is none or sequence.has(at)
    }
  }
}

// Whether each of these parts needs only the ones before it, so that no two rely on each other.
spec fn can_be_put_up(sequence: [Size], design: Design, parts: [Part], dowels: [Dowel]) -> Bool {
  every step, at in sequence { is_carried(at, sequence[..step], design, parts, dowels) }
}

// A shelf needs enough of the standing parts to keep to its span. Any other part only needs one to
// stand on or be doweled to.
spec fn is_carried(
  at: Size,
  standing: [Size],
  design: Design,
  parts: [Part],
  dowels: [Dowel],
) -> Bool {
  if at >= parts.size { return false }
  if design.panels.get(parts[at].panel)?.allowed_span is some(span) {
    return is_spanned_by(standing, span, at, parts, dowels)
  }

  is_held_by_the_room(parts[at], parts) or any other in standing {
    other < parts.size
      and (stands_on(parts[at], parts[other]) or any dowel in dowels {
        (dowel.in_edge.part == at and dowel.in_face.part == other)
          or (dowel.in_edge.part == other and dowel.in_face.part == at)
      })
  }
}

// A design doesn't say whether the floor, legs or a wall holds the cabinet. So that's taken on
// trust for its outermost uprights, and for whatever reaches as low as its lowest one.
fn is_held_by_the_room(part: Part, parts: [Part]) -> Bool {
  block = part.finished
  uprights = parts.filter_map(other => if other.across == :x { other.finished } else { none })
  is_outermost = uprights.all(other => block.x.low <= other.x.low)
    or uprights.all(other => block.x.high >= other.x.high)
  (part.across == :x and is_outermost) or uprights.all(other => block.y.low <= other.y.low)
}

fn stands_on(part: Part, other: Part) -> Bool {
  part.finished.y.low == other.finished.y.high and part.finished.is_in_line_with(other.finished, :y)
}
