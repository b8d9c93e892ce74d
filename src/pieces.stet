// Turns each panel into as many parts as the ordered width calls for.

import ./design { Design, Panel, PanelFace, Split }
import ./geometry { Block, Extent, Face, Length, PositiveLength }
import ./layout { Layout }
import ./order { Refusal }
import ./part { Part }
import ./shares { can_divide, cut_out, divide, is_division, piece_count, piece_start }

// Returns the parts in the order that their panels were declared, and then from left to right.
pub fn cut_parts(design: Design, layout: Layout) -> List<Part> fails Refusal {
  proved require layout.covers(design)

  claim if succeeds {
    every part in result {
      part.adds_up() and layout.outline.contains(part.finished) and follows(part, design, layout)
    }
  }

  // Only a divider can be left out.
  claim if succeeds {
    every name, panel in design.panels {
      panel.widest_bay is not none or any part in result { part.panel == name }
    }
  }

  var parts = List<Part>()
  for panel_name, panel in design.panels {
    whole = layout.block_of(panel_name)
    pieces = pieces_of(panel_name, panel, whole.x, design, layout)
    for at, x in pieces {
      name = if pieces.size == 1 { panel_name } else { "{panel_name} {at + 1}" }
      parts.push(Part(name, panel_name, panel.across, Block { ..whole, x }, panel.edging))
    }
  }

  parts
}

// Whether a part's faces are where the layout has its panel's. That leaves out the left and right
// of a divider or of a panel that's split, which `divide` and `cut_out` answer for.
spec fn follows(part: Part, design: Design, layout: Layout) -> Bool {
  panel = design.panels.get(part.panel) else return false
  is_whole = panel.widest_bay is none and panel.splits.is_empty()
  every face: Face {
    if is_whole or face.axis != :x {
      layout.lookup(PanelFace { panel: part.panel, face }) == part.finished.position_of(face)
    }
  }
}

// Where each of a panel's parts lies from left to right.
fn pieces_of(name: Str, panel: Panel, whole: Extent, design: Design, layout: Layout) -> List<Extent>
    fails Refusal {
  proved require layout.covers(design)

  claim if succeeds {
    every piece in result { whole.contains(piece) }
  }

  claim if succeeds and panel.widest_bay is none {
    result.size > 0 and if panel.splits.is_empty() { result == [whole] }
  }

  if panel.widest_bay is some(widest_bay) {
    return dividers_in(whole, panel.thickness, widest_bay) else fail :too_small(name)
  }

  var pieces: List<Extent> = [whole]
  for split in panel.splits {
    var smaller = List<Extent>()
    for piece in pieces {
      smaller.append(split_piece(piece, split, design, layout) else fail :too_small(name))
    }

    pieces = smaller
  }

  pieces
}

fn split_piece(piece: Extent, split: Split, design: Design, layout: Layout) -> List<Extent>?
    fails Refusal {
  proved require layout.covers(design)

  claim if succeeds and result is some(pieces) {
    pieces.size > 0 and every each in pieces { piece.contains(each) }
  }

  match split {
    :wider_than(widest, gap) => divide(piece, gap, widest)
    :at(name, gap) => {
      dividers = dividers_of(name, design, layout)
      thickness = (dividers.first() else return [piece]).length()
      cut_out(piece, dividers.map(divider => divider.low - gap), thickness + 2 * gap)
    }
    :over(name, gap) => {
      dividers = dividers_of(name, design, layout)
      cut_out(piece, dividers.map(divider => (divider.low + divider.high - gap).floor_div(2)), gap)
    }
  }
}

fn dividers_of(name: Str, design: Design, layout: Layout) -> List<Extent> fails Refusal {
  proved require layout.covers(design)

  claim if succeeds {
    every divider: Extent {
      result.has(divider) == is_divider(divider, name, design, layout)
    }
  }

  claim if succeeds { are_rising(result) }
  claim if succeeds {
    every divider in result { divider.length() == result[0].length() }
  }

  panel = design.panels.get(name) else panic("parse checks that a divider is declared")
  widest_bay = panel.widest_bay else panic("parse only lets a panel be split by a divider")
  dividers_in(layout.block_of(name).x, panel.thickness, widest_bay) else fail :too_small(name)
}

// Where each divider lies. The list is empty if the opening is narrow enough as it is.
fn dividers_in(
  opening: Extent,
  thickness: PositiveLength,
  widest_bay: PositiveLength,
) -> List<Extent>? {
  claim (result is not none) == can_divide(opening, thickness, widest_bay)

  claim if result is some(dividers) {
    every divider in dividers { divider.length() == thickness and opening.contains(divider) }
  }

  claim if result is some(dividers) { leave_equal_bays(dividers, opening, thickness, widest_bay) }
  claim if result is some(dividers) { are_rising(dividers) }
  claim if result is some(dividers) {
    every divider: Extent {
      dividers.has(divider) == stands_in(divider, opening, thickness, widest_bay)
    }
  }

  bays = try divide(opening, thickness, widest_bay)
  List.filled_by(bays.size - 1, at => Extent { low: bays[at].high, high: bays[at + 1].low })
}

// Whether the dividers and the bays between them fill an opening, with as few bays as will do.
spec fn leave_equal_bays(
  dividers: [Extent],
  opening: Extent,
  thickness: Int,
  widest_bay: Int,
) -> Bool {
  any bays: List<Extent> {
    is_division(bays, opening, thickness, widest_bay)
      and bays.size == dividers.size + 1
      and every at, divider in dividers {
        bays[at].high == divider.low and divider.high == bays[at + 1].low
      }
  }
}

spec fn is_divider(divider: Extent, name: Str, design: Design, layout: Layout) -> Bool {
  design.panels.get(name) is some(panel)
    and panel.widest_bay is some(widest_bay)
    and layout.place_of(name) is some(opening)
    and stands_in(divider, opening.x, panel.thickness, widest_bay)
}

spec fn stands_in(
  divider: Extent,
  opening: Extent,
  thickness: Length,
  widest_bay: PositiveLength,
) -> Bool {
  divider.length() == thickness and any bay in 1..piece_count(opening, thickness, widest_bay) {
    divider.high == piece_start(bay, opening, thickness, widest_bay)
  }
}

spec fn are_rising(extents: [Extent]) -> Bool {
  every i in 0..extents.size {
    every j in 0..i { extents[j].high <= extents[i].low }
  }
}
