// Splits a panel into pieces that lie side by side.

import ./design { Design, Split }
import ./dividers { dividers_of }
import ./geometry { Extent }
import ./layout { Layout }
import ./order { Refusal }
import ./shares { cut_out, divide }

// Applies each split in turn to the pieces that the one before it left.
pub fn split_panel(
  name: Str,
  whole: Extent,
  splits: [Split],
  design: Design,
  layout: Layout,
) -> List<Extent> fails Refusal {
  proved require layout.covers(design)

  claim if succeeds {
    result.size > 0 and every piece in result { whole.contains(piece) }
  }

  claim if succeeds and splits.is_empty() { result == [whole] }

  var pieces: List<Extent> = [whole]
  for split in splits {
    var smaller = List<Extent>()
    for piece in pieces {
      smaller.append(split_piece(piece, split, design, layout) else fail :too_small(name))
    }

    pieces = smaller
  }

  pieces
}

fn split_piece(piece: Extent, split: Split, design: Design, layout: Layout) -> List<Extent>?
    fails Refusal {
  proved require layout.covers(design)

  claim if succeeds and result is some(pieces) {
    pieces.size > 0 and every each in pieces { piece.contains(each) }
  }

  match split {
    :wider_than(widest, gap) => divide(piece, gap, widest)
    :at(name, gap) => {
      dividers = dividers_of(name, design, layout)
      thickness = (dividers.first() else return [piece]).length()
      cut_out(piece, dividers.map(divider => divider.low - gap), thickness + 2 * gap)
    }
    :over(name, gap) => {
      dividers = dividers_of(name, design, layout)
      cut_out(piece, dividers.map(divider => (divider.low + divider.high - gap).floor_div(2)), gap)
    }
  }
}
