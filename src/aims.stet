// How many hinges a leaf gets, and the heights that their cups aim for.

import ./geometry { Extent, Length }

const furthest_from_end = 1000

table hinge_count(height: Length) -> Size {
  0..=9000      => 2
  9001..=16000  => 3
  16001..=20000 => 4
  else          => 5
}

// The aims of a leaf that covers these heights, from the lowest up.
pub fn aims_of(leaf: Extent) -> List<Length> {
  claim result.size == hinges_needed(leaf)
  claim every step, aim in result { aim == aim_at(step, leaf) }

  count = hinge_count(leaf.length())
  from_end = min(furthest_from_end, leaf.length() / 4)
  spread = leaf.length() - 2 * from_end
  List.filled_by(count, step => Length(leaf.low + from_end + spread * step / (count - 1)))
}

pub spec fn hinges_needed(leaf: Extent) -> Int {
  height = leaf.high - leaf.low
  if height > 20000 { 5 } else if height > 16000 { 4 } else if height > 9000 { 3 } else { 2 }
}

// The aim that has `step` others below it.
pub spec fn aim_at(step: Int, leaf: Extent) -> Int {
  margin = min((leaf.high - leaf.low) / 4, 1000)
  (lowest, highest) = (leaf.low + margin, leaf.high - margin)
  lowest + (highest - lowest) * step / (hinges_needed(leaf) - 1)
}

expect aims_of(Extent { low: 15, high: 9015 }) == [1015, 8015]
expect aims_of(Extent { low: 15, high: 9016 }) == [1015, 4515, 8016]
expect aims_of(Extent { low: 0, high: 16001 }) == [1000, 5667, 10334, 15001]
expect aims_of(Extent { low: 0, high: 20003 }) == [1000, 5500, 10001, 14502, 19003]
expect aims_of(Extent { low: 0, high: 3999 }) == [999, 3000]
