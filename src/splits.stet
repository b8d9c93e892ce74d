// Splits a panel into pieces that lie side by side.

import ./design { Design, Split }
import ./dividers { dividers_of, is_divider, names_misplaced_panel }
import ./geometry { Extent }
import ./layout { Layout }
import ./order { Refusal }
import ./shares { can_divide, cut_out, divide, is_division }

// Applies each split in turn to the pieces that the one before it left.
pub fn split_panel(
  name: Str,
  whole: Extent,
  splits: [Split],
  design: Design,
  layout: Layout,
) -> List<Extent> fails Refusal {
  proved require layout.covers(design)

  claim if succeeds { add_up(result, whole, splits, design, layout) }
  claim if succeeds { are_left_by(splits, result, whole, design, layout) }

  claim if fails refusal {
    names_misplaced_panel(refusal, design, layout)
      or (refusal == :too_small(name) and run_out_of_room(splits, whole, design, layout))
  }

  var pieces: List<Extent> = [whole]
  for done, split in splits {
    invariant add_up(pieces, whole, splits[..done], design, layout)
    invariant are_left_by(splits[..done], pieces, whole, design, layout)

    var smaller = List<Extent>()
    for at, piece in pieces {
      invariant are_split_from(pieces[..at], smaller, split, design, layout)
      invariant if at == 0 {
        smaller.is_empty()
      } else {
        smaller.size > 0
          and smaller[0].low == whole.low
          and smaller[smaller.size - 1].high == pieces[at - 1].high
      }

      invariant every each in smaller { whole.contains(each) }
      invariant every i in 1..smaller.size {
        any each in splits[..=done] {
          is_gap(smaller[i - 1].high, smaller[i].low, each, design, layout)
        }
      }

      invariant every part in smaller {
        every each in splits[..=done] { keeps_to(part, each, design, layout) }
      }

      smaller.append(split_piece(piece, split, design, layout) else fail :too_small(name))
    }

    pieces = smaller
  }

  pieces
}

fn split_piece(piece: Extent, split: Split, design: Design, layout: Layout) -> List<Extent>?
    fails Refusal {
  proved require layout.covers(design)

  claim if succeeds and result is some(pieces) { is_split(piece, pieces, split, design, layout) }

  claim if succeeds and result is none { leaves_nothing(split, piece, design, layout) }
  claim if fails refusal { names_misplaced_panel(refusal, design, layout) }

  match split {
    :wider_than(widest, gap) => divide(piece, gap, widest)
    :at(name, gap) => {
      dividers = dividers_of(name, design, layout)
      thickness = (dividers.first() else return [piece]).length()
      (starts, width) = (dividers.map(divider => divider.low - gap), thickness + 2 * gap)
      prove are_gaps(starts, width, split, design, layout)
      pieces = cut_out(piece, starts, width)
      prove every start in starts { is_gap(start, start + width, split, design, layout) }
      pieces
    }
    :over(name, gap) => {
      dividers = dividers_of(name, design, layout)
      starts = dividers.map(divider => (divider.low + divider.high - gap).floor_div(2))
      prove are_gaps(starts, gap, split, design, layout)
      pieces = cut_out(piece, starts, gap)
      prove every start in starts { is_gap(start, start + gap, split, design, layout) }
      pieces
    }
  }
}

spec fn are_gaps(starts: [Int], width: Int, split: Split, design: Design, layout: Layout) -> Bool {
  every from: Int, to: Int {
    is_gap(from, to, split, design, layout) == (starts.has(from) and to == from + width)
  }
}

// Whether the pieces, and gaps that the splits ask for, run from one end of `whole` to the other,
// and no piece is one that a split would still have to cut.
pub spec fn add_up(
  pieces: [Extent],
  whole: Extent,
  splits: [Split],
  design: Design,
  layout: Layout,
) -> Bool {
  pieces.size > 0
    and pieces[0].low == whole.low
    and pieces[pieces.size - 1].high == whole.high
    and (every piece in pieces { whole.contains(piece) })
    and (every at in 1..pieces.size {
      any split in splits {
        is_gap(pieces[at - 1].high, pieces[at].low, split, design, layout)
      }
    })
    and every piece in pieces {
      every split in splits { keeps_to(piece, split, design, layout) }
    }
}

// Whether a split may leave a gap that runs from one position to the other.
spec fn is_gap(from: Int, to: Int, split: Split, design: Design, layout: Layout) -> Bool {
  match split {
    :wider_than(_, gap) => to - from == gap
    :at(name, gap) => any divider: Extent {
      is_divider(divider, name, design, layout)
        and divider.low - from == gap
        and to - divider.high == gap
    }
    :over(name, gap) => to - from == gap and any divider: Extent {
      is_divider(divider, name, design, layout)
        and 0 <= (divider.high - to) - (from - divider.low) <= 1
    }
  }
}

// Whether a piece is narrow enough, or else stays out of the gap at every divider.
spec fn keeps_to(piece: Extent, split: Split, design: Design, layout: Layout) -> Bool {
  if split is :wider_than(widest, _) { return piece.length() <= widest }
  every from: Int, to: Int {
    if is_gap(from, to, split, design, layout) { to <= piece.low or piece.high <= from }
  }
}

// Whether these are the pieces that are left once each split has been applied in turn.
pub spec fn are_left_by(
  splits: [Split],
  pieces: [Extent],
  whole: Extent,
  design: Design,
  layout: Layout,
) -> Bool {
  last = splits.last() else return pieces == [whole]
  any larger: List<Extent> {
    are_left_by(splits[..splits.size - 1], larger, whole, design, layout)
      and are_split_from(larger, pieces, last, design, layout)
  }
}

spec fn are_split_from(
  larger: [Extent],
  pieces: [Extent],
  split: Split,
  design: Design,
  layout: Layout,
) -> Bool {
  last = larger.last() else return pieces.is_empty()
  any at in 0..pieces.size {
    are_split_from(larger[..larger.size - 1], pieces[..at], split, design, layout)
      and is_split(last, pieces[at..], split, design, layout)
  }
}

spec fn is_split(
  whole: Extent,
  pieces: [Extent],
  split: Split,
  design: Design,
  layout: Layout,
) -> Bool {
  add_up(pieces, whole, [split], design, layout)
    and if split is :wider_than(widest, gap) { is_division(pieces, whole, gap, widest) }
}

// Whether one of the splits has no room in a piece that those before it left.
pub spec fn run_out_of_room(
  splits: [Split],
  whole: Extent,
  design: Design,
  layout: Layout,
) -> Bool {
  any at, split in splits {
    any pieces: List<Extent> {
      are_left_by(splits[..at], pieces, whole, design, layout)
        and any piece in pieces { leaves_nothing(split, piece, design, layout) }
    }
  }
}

// Whether a piece has no room for its leaves, or a gap in it would reach its end or another gap.
spec fn leaves_nothing(split: Split, piece: Extent, design: Design, layout: Layout) -> Bool {
  if split is :wider_than(widest, gap) { return not can_divide(piece, gap, widest) }
  any from: Int, to: Int {
    is_gap(from, to, split, design, layout)
      and piece.low < to
      and from < piece.high
      and (from <= piece.low or piece.high <= to or any start: Int, end: Int {
        is_gap(start, end, split, design, layout) and start < from <= end
      })
  }
}
