// Finds the upright that each leaf hangs on.

import ./design { Hinging }
import ./geometry { Face }
import ./part { Part }

// One edge of a leaf, and the upright that carries it. The parts are given by their indexes.
pub data Mount { leaf: Size, edge: Face, upright: Size } where edge.axis == :x

// A hinge reaches across this much of a gap, beside a leaf or behind it.
const widest_gap = 50

pub fn mount_of(leaf: Size, hinging: Hinging, parts: [Part]) -> Mount? {
  require leaf < parts.size
  claim (result is none) == has_nothing_to_hang_on(parts[leaf], hinging, parts)
  claim if result is some(mount) { mount.leaf == leaf and mount.is_first_choice(hinging, parts) }
  claim if result is some(mount) { not mount.is_walled_off(hinging, parts) }

  mount_at(leaf, hinging.edge, hinging, parts)
    else mount_at(leaf, hinging.edge.opposite(), hinging, parts)
}

fn mount_at(leaf: Size, edge: Face, hinging: Hinging, parts: [Part]) -> Mount? {
  require leaf < parts.size and edge.axis == :x
  claim (result is none) == every part in parts { not can_hang(parts[leaf], edge, part, hinging) }
  claim if result is some(mount) {
    mount.leaf == leaf and mount.edge == edge and mount.has_best_upright(hinging, parts)
  }

  door = parts[leaf]
  var choices = List<Size>()
  for at, part in parts {
    invariant choices.is_sorted() and every other: Size {
      choices.has(other) == (other < at and can_hang(door, edge, parts[other], hinging))
    }

    if is_within_reach(part, door, edge) and hinging.uprights.has(part.panel) { choices.push(at) }
  }

  // The least gap is the greatest overlay.
  upright = try choices.min_by(at => door.finished.gap_to(parts[at].finished, edge))
  Mount { leaf, edge, upright }
}

fn is_within_reach(upright: Part, leaf: Part, edge: Face) -> Bool {
  (side, door) = (upright.finished, leaf.finished)
  -side.x.length() <= door.gap_to(side, edge) <= widest_gap
    and door.gap_to(side, :back) <= widest_gap
    and door.y.overlaps(side.y)
}

// Whether this is the best upright for its edge, and the edge is the one to try first unless that
// has none.
pub spec fn Mount.is_first_choice(self, hinging: Hinging, parts: [Part]) -> Bool {
  @has_best_upright(hinging, parts)
    and (@edge == hinging.edge
      or every part in parts { not can_hang(parts[@leaf], hinging.edge, part, hinging) })
}

// Whether this is the first of the uprights that give the edge its greatest overlay.
spec fn Mount.has_best_upright(self, hinging: Hinging, parts: [Part]) -> Bool {
  @leaf < parts.size
    and @upright < parts.size
    and can_hang(parts[@leaf], @edge, parts[@upright], hinging)
    and every at, other in parts {
      if can_hang(parts[@leaf], @edge, other, hinging) {
        lead = overlay(parts[@leaf], @edge, parts[@upright]) - overlay(parts[@leaf], @edge, other)
        lead > 0 or (lead == 0 and @upright <= at)
      }
    }
}

spec fn overlay(leaf: Part, edge: Face, upright: Part) -> Int {
  (side, door) = (upright.finished.x, leaf.finished.x)
  if edge == :left { side.high - door.low } else { door.high - side.low }
}

// Whether another upright that the edge could hang on stands between the plates and the leaf's bay.
spec fn Mount.is_walled_off(self, hinging: Hinging, parts: [Part]) -> Bool {
  @leaf < parts.size and @upright < parts.size and any other in parts {
    (side, wall) = (parts[@upright].finished.x, other.finished.x)
    can_hang(parts[@leaf], @edge, other, hinging)
      and if @edge == :left { side.high <= wall.low } else { wall.high <= side.low }
  }
}

pub spec fn has_nothing_to_hang_on(leaf: Part, hinging: Hinging, parts: [Part]) -> Bool {
  every part in parts {
    not can_hang(leaf, :left, part, hinging) and not can_hang(leaf, :right, part, hinging)
  }
}

spec fn can_hang(leaf: Part, edge: Face, upright: Part, hinging: Hinging) -> Bool {
  (side, door) = (upright.finished, leaf.finished)
  hinging.uprights.has(upright.panel)
    and side.z.low <= door.z.high + 50
    and max(side.y.low, door.y.low) < min(side.y.high, door.y.high)
    and if edge == :left {
      side.x.low <= door.x.low <= side.x.high + 50
    } else {
      side.x.low - 50 <= door.x.high <= side.x.high
    }
}
