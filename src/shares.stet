// Shares out a length as evenly as whole tenths of a millimeter allow.

import ./geometry { Extent, Length, PositiveLength }

// The total of the first `taken` of `count` shares. The first ones get the tenths left over.
pub fn first_shares(total: Length, count: Int, taken: Int) -> Length {
  require 0 <= taken <= count and count > 0
  claim result == exact_shares(total, count, taken) and result <= total

  taken * (total / count) + min(taken, total % count)
}

pub spec fn exact_shares(total: Int, count: Int, taken: Int) -> Int {
  if count > 0 { taken * (total / count) + min(taken, total % count) } else { 0 }
}

// The shares add up to the total, and each is less than a tenth of a millimeter from the ideal.
pub proof fn shares_are_exact_and_even(total: Length, count: Int, at: Int) {
  require 0 <= at < count

  spec share = exact_shares(total, count, at + 1) - exact_shares(total, count, at)

  claim exact_shares(total, count, 0) == 0 and exact_shares(total, count, count) == total
  claim (share - 1) * count < total < (share + 1) * count
}

// Whether the pieces, with `separator` between each two, run from one end of `whole` to the other.
pub spec fn tiles(pieces: [Extent], separator: Int, whole: Extent) -> Bool {
  pieces.size > 0
    and (every piece in pieces { whole.contains(piece) })
    and pieces[0].low == whole.low
    and pieces[pieces.size - 1].high == whole.high
    and every at in 1..pieces.size { pieces[at].low == pieces[at - 1].high + separator }
}

// Divides `whole` into the fewest equal pieces that are no longer than `longest`, with `separator`
// between each two. Returns none if the separators leave nothing for the pieces.
pub fn divide(whole: Extent, separator: Length, longest: PositiveLength) -> List<Extent>? {
  claim if result is some(pieces) { tiles(pieces, separator, whole) }
  claim if result is some(pieces) {
    every piece in pieces { piece.length() <= longest }
  }

  claim if result is some(pieces) {
    every a in pieces {
      every b in pieces { a.length() <= b.length() + 1 }
    }
  }

  // One piece fewer wouldn't have been enough.
  claim if result is some(pieces) {
    whole.length() > (pieces.size - 1) * longest + (pieces.size - 2) * separator
  }

  claim if longest > separator { result is not none }

  count = (whole.length() + separator).ceil_div(longest + separator)
  clear = whole.length() - (count - 1) * separator
  if clear < count { return none }

  var pieces = List<Extent>()
  for at in 0..count {
    start = whole.low + at * separator
    pieces.push(Extent {
      low: start + first_shares(clear, count, at),
      high: start + first_shares(clear, count, at + 1),
    })
  }

  pieces
}

// Removes from `whole` each stretch of `width` that begins at one of `starts`, which are in rising
// order. Returns none if one of them would leave nothing on one of its sides.
pub fn cut_out(whole: Extent, starts: [Int], width: Size) -> List<Extent>? {
  claim if result is some(pieces) { tiles(pieces, width, whole) }

  var pieces = List<Extent>(), rest = whole
  for start in starts {
    if start <= whole.low - width or start >= whole.high { continue }
    if start <= rest.low or start >= rest.high - width { return none }
    pieces.push(Extent { low: rest.low, high: start })
    rest = Extent { low: start + width, high: rest.high }
  }

  pieces.push(rest)
  pieces
}

// Pieces that tile a length add up to it, together with their separators.
pub proof fn tiles_add_up(pieces: [Extent], separator: Length, whole: Extent) {
  require tiles(pieces, separator, whole)
  claim pieces.sum(piece => piece.high - piece.low) + (pieces.size - 1) * separator
    == whole.length()

  prove every count in 1..=pieces.size {
    pieces[..count].sum(piece => piece.high - piece.low) + (count - 1) * separator
      == pieces[count - 1].high - whole.low
  }
}
