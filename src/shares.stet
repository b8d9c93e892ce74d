// Shares out a length as evenly as whole tenths of a millimeter allow.

import ./geometry { Length }

// The total of the first `taken` of `count` shares. The first ones get the tenths left over.
pub fn first_shares(total: Length, count: Int, taken: Int) -> Length {
  require 0 <= taken <= count and count > 0
  claim result == exact_shares(total, count, taken) and result <= total

  taken * (total / count) + min(taken, total % count)
}

pub spec fn exact_shares(total: Int, count: Int, taken: Int) -> Int {
  if count > 0 { taken * (total / count) + min(taken, total % count) } else { 0 }
}

// The shares add up to the total, and each is less than a tenth of a millimeter from the ideal.
pub proof fn shares_are_exact_and_even(total: Length, count: Int, at: Int) {
  require 0 <= at < count

  spec share = exact_shares(total, count, at + 1) - exact_shares(total, count, at)

  claim exact_shares(total, count, 0) == 0 and exact_shares(total, count, count) == total
  claim (share - 1) * count < total < (share + 1) * count
}
