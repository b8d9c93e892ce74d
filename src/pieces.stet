// Turns each panel into as many parts as the ordered width calls for.

import ./design { Design, Panel, Split }
import ./geometry { Block, Extent }
import ./layout { Layout }
import ./order { Refusal }
import ./part { Part }
import ./shares { cut_out, divide }

// Returns the parts in the order that their panels were declared, and then from left to right.
pub fn cut_parts(design: Design, layout: Layout) -> List<Part> fails Refusal {
  claim if succeeds {
    every part in result { part.adds_up() }
  }

  var parts = List<Part>()
  for panel_name, panel in design.panels {
    whole = layout.block_of(panel_name)
    pieces = pieces_of(panel_name, panel, whole.x, design, layout)
    for at, x in pieces {
      name = if pieces.size == 1 { panel_name } else { "{panel_name} {at + 1}" }
      parts.push(Part(name, panel_name, panel.across, Block { ..whole, x }, panel.edging))
    }
  }

  parts
}

// Where each of a panel's parts lies from left to right.
fn pieces_of(name: Str, panel: Panel, whole: Extent, design: Design, layout: Layout) -> List<Extent>
    fails Refusal {
  if panel.widest_bay is not none { return dividers_of(name, design, layout) }

  var pieces: List<Extent> = [whole]
  for split in panel.splits {
    var smaller = List<Extent>()
    for piece in pieces {
      smaller.append(split_piece(piece, split, design, layout) else fail :too_small(name))
    }

    pieces = smaller
  }

  pieces
}

fn split_piece(piece: Extent, split: Split, design: Design, layout: Layout) -> List<Extent>?
    fails Refusal {
  match split {
    :wider_than(widest, gap) => divide(piece, gap, widest)
    :at(divider, gap) => {
      starts = dividers_of(divider, design, layout).map(extent => extent.low - gap)
      cut_out(piece, starts, divider_named(divider, design).thickness + 2 * gap)
    }
    :over(divider, gap) => {
      starts = dividers_of(divider, design, layout)
        .map(extent => (extent.low + extent.high - gap).floor_div(2))
      cut_out(piece, starts, gap)
    }
  }
}

// Where each of a divider's parts lies. There are none if its opening is narrow enough as it is.
fn dividers_of(name: Str, design: Design, layout: Layout) -> List<Extent> fails Refusal {
  panel = divider_named(name, design)
  widest_bay = panel.widest_bay else panic("parse only lets a panel be split by a divider")
  bays = divide(layout.block_of(name).x, panel.thickness, widest_bay) else fail :too_small(name)
  List.filled_by(bays.size - 1, at => Extent { low: bays[at].high, high: bays[at + 1].low })
}

fn divider_named(name: Str, design: Design) -> Panel {
  design.panels.get(name) else panic("parse checks that a divider is declared")
}
