// The holes that a kit has so far. A very large order has too many to search them all for each
// leaf.

import ./dowels { Dowel }
import ./geometry { Block }
import ./hole { Hole }

pub type Drilled { blocks_by_part: Map<Size, List<Block>> }

pub fn Drilled.new(dowels: [Dowel]) -> Drilled {
  var drilled = Drilled { blocks_by_part: Map() }
  for dowel in dowels {
    drilled.add(dowel.in_edge)
    drilled.add(dowel.in_face)
  }

  drilled
}

pub fn Drilled.add(edit self, hole: Hole) {
  @blocks_by_part.get_or_insert(hole.part, []).push(hole.block)
}

pub fn Drilled.is_in_way_of(self, hole: Hole) -> Bool {
  @blocks_by_part.get(hole.part) is some(blocks) and blocks.any(block => hole.block.touches(block))
}
