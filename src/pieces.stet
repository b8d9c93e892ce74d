// Turns each panel into as many parts as the ordered width calls for.

import ./design { Design, Panel, PanelFace }
import ./dividers { dividers_in }
import ./geometry { Block, Extent, Face }
import ./layout { Layout }
import ./order { Refusal }
import ./part { Part }
import ./splits { split_panel }

// Returns the parts in the order that their panels were declared, and then from left to right.
pub fn cut_parts(design: Design, layout: Layout) -> List<Part> fails Refusal {
  proved require layout.covers(design)

  claim if succeeds {
    every part in result {
      part.adds_up() and layout.outline.contains(part.finished) and follows(part, design, layout)
    }
  }

  // Only a divider can be left out.
  claim if succeeds {
    every name, panel in design.panels {
      panel.widest_bay is not none or any part in result { part.panel == name }
    }
  }

  var parts = List<Part>()
  for panel_name, panel in design.panels {
    whole = layout.block_of(panel_name)
    pieces = pieces_of(panel_name, panel, whole.x, design, layout)
    for at, x in pieces {
      name = if pieces.size == 1 { panel_name } else { "{panel_name} {at + 1}" }
      parts.push(Part(name, panel_name, panel.across, Block { ..whole, x }, panel.edging))
    }
  }

  parts
}

// Whether a part's faces are where the layout has its panel's. That leaves out the left and right
// of a divider or of a panel that's split, which `divide` and `cut_out` answer for.
spec fn follows(part: Part, design: Design, layout: Layout) -> Bool {
  panel = design.panels.get(part.panel) else return false
  is_whole = panel.widest_bay is none and panel.splits.is_empty()
  every face: Face {
    if is_whole or face.axis != :x {
      layout.lookup(PanelFace { panel: part.panel, face }) == part.finished.position_of(face)
    }
  }
}

// Where each of a panel's parts lies from left to right.
fn pieces_of(name: Str, panel: Panel, whole: Extent, design: Design, layout: Layout) -> List<Extent>
    fails Refusal {
  proved require layout.covers(design)

  claim if succeeds {
    every piece in result { whole.contains(piece) }
  }

  claim if succeeds and panel.widest_bay is none {
    result.size > 0 and if panel.splits.is_empty() { result == [whole] }
  }

  if panel.widest_bay is some(widest_bay) {
    return dividers_in(whole, panel.thickness, widest_bay) else fail :too_small(name)
  }

  split_panel(name, whole, panel.splits, design, layout)
}
