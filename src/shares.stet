// Shares out a length as evenly as whole tenths of a millimeter allow.

import ./geometry { Extent, Length, PositiveLength }

// The total of the first `taken` of `count` shares. The first ones get the tenths left over.
pub fn first_shares(total: Size, count: Int, taken: Int) -> Size {
  require 0 <= taken <= count and count > 0
  claim result == exact_shares(total, count, taken) and result <= total

  taken * (total / count) + min(taken, total % count)
}

pub spec fn exact_shares(total: Int, count: Int, taken: Int) -> Int {
  if count > 0 { taken * (total / count) + min(taken, total % count) } else { 0 }
}

// The shares add up to the total, and each is less than a tenth of a millimeter from the ideal.
pub proof fn shares_are_exact_and_even(total: Length, count: Int, at: Int) {
  require 0 <= at < count

  spec share = exact_shares(total, count, at + 1) - exact_shares(total, count, at)

  claim exact_shares(total, count, 0) == 0 and exact_shares(total, count, count) == total
  claim (share - 1) * count < total < (share + 1) * count
}

// Whether the pieces, with `separator` between each two, run from one end of `whole` to the other.
spec fn tiles(pieces: [Extent], separator: Int, whole: Extent) -> Bool {
  pieces.size > 0
    and (every piece in pieces { whole.contains(piece) })
    and pieces[0].low == whole.low
    and pieces[pieces.size - 1].high == whole.high
    and every at in 1..pieces.size { pieces[at].low == pieces[at - 1].high + separator }
}

// Divides `whole` into the fewest equal pieces that are no longer than `longest`, with `separator`
// between each two. Returns none if the separators leave nothing for the pieces.
pub fn divide(whole: Extent, separator: Length, longest: PositiveLength) -> List<Extent>? {
  claim if result is some(pieces) { is_division(pieces, whole, separator, longest) }
  claim (result is not none) == can_divide(whole, separator, longest)

  claim if result is some(pieces) {
    pieces.size == piece_count(whole, separator, longest)
      and every at, piece in pieces { piece.low == piece_start(at, whole, separator, longest) }
  }

  claim if longest > separator { result is not none }

  count = (whole.length() + separator).ceil_div(longest + separator)
  clear = whole.length() - (count - 1) * separator

  prove if clear >= count { is_enough(count, whole, separator, longest) }
  if clear < count { return none }

  var pieces = List<Extent>()
  for at in 0..count {
    start = whole.low + at * separator
    pieces.push(Extent {
      low: start + first_shares(clear, count, at),
      high: start + first_shares(clear, count, at + 1),
    })
  }

  pieces
}

// Whether the pieces fill `whole`, are as equal as can be, and are the fewest that are short
// enough.
pub spec fn is_division(pieces: [Extent], whole: Extent, separator: Int, longest: Int) -> Bool {
  tiles(pieces, separator, whole)
    and (every piece in pieces { piece.length() <= longest })
    and (every i in 0..pieces.size {
      every j in 0..i { 0 <= pieces[j].length() - pieces[i].length() <= 1 }
    })
    and not is_enough(pieces.size - 1, whole, separator, longest)
}

// Whether some number of pieces are short enough, and still have a tenth of a millimeter each.
pub spec fn can_divide(whole: Extent, separator: Int, longest: Int) -> Bool {
  any count in 1..=whole.length() {
    is_enough(count, whole, separator, longest)
      and count + (count - 1) * separator <= whole.length()
  }
}

spec fn is_enough(count: Int, whole: Extent, separator: Int, longest: Int) -> Bool {
  whole.length() <= count * longest + (count - 1) * separator
}

// How many pieces `divide` makes, and where each starts. These let a claim name one piece without
// having the list.
pub spec fn piece_count(whole: Extent, separator: Length, longest: PositiveLength) -> Int {
  (whole.length() + separator).ceil_div(longest + separator)
}

pub spec fn piece_start(at: Int, whole: Extent, separator: Length, longest: PositiveLength) -> Int {
  count = piece_count(whole, separator, longest)
  whole.low + at * separator + exact_shares(whole.length() - (count - 1) * separator, count, at)
}

// Removes from `whole` each stretch of `width` that begins at one of `starts`, which are in rising
// order. Returns none if one of them would leave nothing on one of its sides.
pub fn cut_out(whole: Extent, starts: [Int], width: Size) -> List<Extent>? {
  proved require every i in 0..starts.size {
    every j in 0..i { starts[j] < starts[i] }
  }

  claim if result is some(pieces) { tiles(pieces, width, whole) }

  // The pieces part at the cuts and nowhere else.
  claim if result is some(pieces) {
    (every at in 1..pieces.size { starts.has(pieces[at - 1].high) }) and every piece in pieces {
      every start in starts { start + width <= piece.low or piece.high <= start }
    }
  }

  claim if result is none {
    any start in starts {
      whole.low < start + width
        and start < whole.high
        and (start <= whole.low
          or whole.high <= start + width
          or any earlier in starts { earlier < start <= earlier + width })
    }
  }

  var pieces = List<Extent>(), rest = whole
  for at, start in starts {
    invariant every done in starts[..at] { done + width <= rest.low or whole.high <= done }

    if start <= whole.low - width or start >= whole.high { continue }
    if start <= rest.low or start >= rest.high - width { return none }
    pieces.push(Extent { low: rest.low, high: start })
    rest = Extent { low: start + width, high: rest.high }
  }

  pieces.push(rest)
  pieces
}

// Pieces that tile a length add up to it, together with their separators.
pub proof fn tiles_add_up(pieces: [Extent], separator: Length, whole: Extent) {
  require tiles(pieces, separator, whole)
  claim pieces.sum(piece => piece.high - piece.low) + (pieces.size - 1) * separator
    == whole.length()

  prove every count in 1..=pieces.size {
    pieces[..count].sum(piece => piece.high - piece.low) + (count - 1) * separator
      == pieces[count - 1].high - whole.low
  }
}
