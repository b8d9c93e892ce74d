// Finds the upright that each leaf hangs on.

import ./design { Hinging }
import ./geometry { Face }
import ./part { Part }

// One edge of a leaf, and the upright that carries it. The parts are given by their indexes.
pub data Mount { leaf: Size, edge: Face, upright: Size } where edge.axis == :x

// A hinge reaches across this much of a gap, beside a leaf or behind it.
const widest_gap = 50

pub fn mount_of(leaf: Size, hinging: Hinging, parts: [Part]) -> Mount? {
  require leaf < parts.size

  mount_at(leaf, hinging.edge, hinging.uprights, parts)
    else mount_at(leaf, hinging.edge.opposite(), hinging.uprights, parts)
}

fn mount_at(leaf: Size, edge: Face, uprights: [Text], parts: [Part]) -> Mount? {
  require leaf < parts.size and edge.axis == :x

  upright = try parts.find_where(
    part => is_within_reach(part, parts[leaf], edge) and uprights.has(part.panel)
  )
  Mount { leaf, edge, upright }
}

fn is_within_reach(upright: Part, leaf: Part, edge: Face) -> Bool {
  (side, door) = (upright.finished, leaf.finished)
  -side.x.length() <= door.gap_to(side, edge) <= widest_gap
    and door.gap_to(side, :back) <= widest_gap
    and door.y.overlaps(side.y)
}
