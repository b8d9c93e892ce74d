// The holes that a kit has so far, for placing hinges and pins. A very large order has too many to
// search them all for each new one, even those of one part. So a part's holes are kept in bands, by
// their height. That doesn't suit placing dowels, as `clear_of` in dowels.stet explains.

import ./dowels { Dowel }
import ./geometry { Block }
import ./hinge { Hinge }
import ./hole { Hole }

// A key is a part's index and a band's number. A hole is in every band that it reaches.
pub type Drilled { blocks_by_band: Map<(Size, Int), List<Block>> }

// This only affects the speed.
const band_height = 2500

pub fn Drilled.new(dowels: [Dowel], hinges: [Hinge] = []) -> Drilled {
  claim result.has_holes_of(dowels, hinges)

  var drilled = Drilled { blocks_by_band: Map() }
  for dowel in dowels {
    drilled.add(dowel.in_edge)
    drilled.add(dowel.in_face)
  }

  for hinge in hinges { drilled.add_hinge(hinge) }
  drilled
}

pub fn Drilled.add_hinge(edit self, hinge: Hinge) {
  claim every other: Hole {
    @is_in_way_of(other) == ((old self).is_in_way_of(other) or not is_clear(other, [], [hinge]))
  }

  for hole in hinge.holes() { @add(hole) }
}

pub fn Drilled.add(edit self, hole: Hole) {
  claim every other: Hole {
    @is_in_way_of(other) == ((old self).is_in_way_of(other) or other.runs_into(hole))
  }

  (first, last) = bands_of(hole)
  for band in first..=last {
    invariant every each: Int, other: Hole {
      @is_in_way_within(each, other)
        == ((old self).is_in_way_within(each, other)
          or (first <= each < band and other.runs_into(hole)))
    }

    @blocks_by_band.get_or_insert((hole.part, band), []).push(hole.block)
  }

  // Holes that touch are both in the band where the higher one starts.
  prove every other: Hole {
    shared = max(first, bands_of(other).0)
    if other.runs_into(hole) {
      shared <= bands_of(other).1 and @is_in_way_within(shared, other)
    }
  }
}

pub fn Drilled.is_in_way_of(self, hole: Hole) -> Bool {
  (first, last) = bands_of(hole)
  for band in first..=last {
    if @is_in_way_within(band, hole) { return true }
  }

  false
}

fn Drilled.is_in_way_within(self, band: Int, hole: Hole) -> Bool {
  @blocks_by_band.get((hole.part, band)) is some(blocks)
    and blocks.any(block => hole.block.touches(block))
}

// The first and last bands that a hole reaches.
fn bands_of(hole: Hole) -> (Int, Int) {
  (hole.block.y.low / band_height, hole.block.y.high / band_height)
}

pub spec fn Drilled.has_holes_of(self, dowels: [Dowel], hinges: [Hinge]) -> Bool {
  every hole: Hole { @is_in_way_of(hole) == not is_clear(hole, dowels, hinges) }
}

// Whether a hole runs into none of those of some dowels and hinges.
pub spec fn is_clear(hole: Hole, dowels: [Dowel], hinges: [Hinge]) -> Bool {
  (every dowel in dowels {
    not hole.runs_into(dowel.in_edge) and not hole.runs_into(dowel.in_face)
  })
    and every hinge in hinges {
      not hole.runs_into(hinge.cup)
        and not hole.runs_into(hinge.lower_plate)
        and not hole.runs_into(hinge.upper_plate)
    }
}
