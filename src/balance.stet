// What it takes for a shelf that has no dowel to stay on the uprights under it.

import ./design { Design }
import ./dowels { Dowel }
import ./part { Part }
import ./spans { rests_on }

// Whether this is a shelf's part that has no dowel hole.
pub spec fn is_loose(at: Size, design: Design, parts: [Part], dowels: [Dowel]) -> Bool {
  at < parts.size
    and design.panels.get(parts[at].panel)?.allowed_span is not none
    and every dowel in dowels { dowel.in_edge.part != at and dowel.in_face.part != at }
}

// Whether the standing uprights that a shelf lies on reach past its middle on both sides.
pub spec fn is_balanced_on(standing: [Size], shelf: Part, parts: [Part]) -> Bool {
  (left, right) = (shelf.finished.x.low, shelf.finished.x.high)
  (any at in standing {
    at < parts.size
      and rests_on(shelf, parts[at])
      and parts[at].finished.x.low - left < right - parts[at].finished.x.low
  })
    and any at in standing {
      at < parts.size
        and rests_on(shelf, parts[at])
        and parts[at].finished.x.high - left > right - parts[at].finished.x.high
    }
}
