// The holes that a kit has so far. A very large order has too many to search them all for each
// new one, even those of one part. So a part's holes are kept in bands, by their height.

import ./dowels { Dowel }
import ./geometry { Block }
import ./hinge { Hinge }
import ./hole { Hole }

// A key is a part's index and a band's number. A hole is in every band that it reaches.
pub type Drilled { blocks_by_band: Map<(Size, Int), List<Block>> }

// This only affects the speed.
const band_height = 2500

pub fn Drilled.new(dowels: [Dowel], hinges: [Hinge] = []) -> Drilled {
  claim result.has_holes_of(dowels, hinges)

  var drilled = Drilled { blocks_by_band: Map() }
  for dowel in dowels {
    drilled.add(dowel.in_edge)
    drilled.add(dowel.in_face)
  }

  for hinge in hinges {
    drilled.add(hinge.cup)
    drilled.add(hinge.lower_plate)
    drilled.add(hinge.upper_plate)
  }

  drilled
}

pub fn Drilled.add(edit self, hole: Hole) {
  claim every other: Hole {
    @is_in_way_of(other) == ((old self).is_in_way_of(other) or other.runs_into(hole))
  }

  for band in hole.block.y.low / band_height..=hole.block.y.high / band_height {
    @blocks_by_band.get_or_insert((hole.part, band), []).push(hole.block)
  }
}

pub fn Drilled.is_in_way_of(self, hole: Hole) -> Bool {
  for band in hole.block.y.low / band_height..=hole.block.y.high / band_height {
    blocks = @blocks_by_band.get((hole.part, band)) else continue
    if blocks.any(block => hole.block.touches(block)) { return true }
  }

  false
}

pub spec fn Drilled.has_holes_of(self, dowels: [Dowel], hinges: [Hinge]) -> Bool {
  every hole: Hole { @is_in_way_of(hole) == not is_clear(hole, dowels, hinges) }
}

// Whether a hole runs into none of those of some dowels and hinges.
pub spec fn is_clear(hole: Hole, dowels: [Dowel], hinges: [Hinge]) -> Bool {
  (every dowel in dowels {
    not hole.runs_into(dowel.in_edge) and not hole.runs_into(dowel.in_face)
  })
    and every hinge in hinges {
      not hole.runs_into(hinge.cup)
        and not hole.runs_into(hinge.lower_plate)
        and not hole.runs_into(hinge.upper_plate)
    }
}
