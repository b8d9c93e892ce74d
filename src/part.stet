// The pieces of board that the factory cuts.

import ./geometry { Axis, Block }
import ./order { Pair, Refusal }

pub data Part {
  name: Text,
  // The axis that the board's thickness lies along.
  across: Axis,
  // Where the part lies in the cabinet.
  finished: Block,
}

pub spec fn are_apart(parts: [Part]) -> Bool {
  every i in 0..parts.size {
    every j in 0..i { not parts[j].finished.overlaps(parts[i].finished) }
  }
}

pub fn refuse_overlaps(parts: [Part]) fails Refusal {
  claim succeeds == are_apart(parts)

  for at, part in parts {
    if parts[..at].first_where(other => other.finished.overlaps(part.finished)) is some(earlier) {
      fail :overlap(Pair { first: earlier.name, second: part.name })
    }
  }
}
