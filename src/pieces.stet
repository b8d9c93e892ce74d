// Turns each panel into as many parts as the ordered width calls for.

import ./design { Design, Panel }
import ./geometry { Block, Extent }
import ./layout { Layout }
import ./order { Refusal }
import ./part { Part }
import ./shares { divide }

// Returns the parts in the order that their panels were declared, and then from left to right.
pub fn cut_parts(design: Design, layout: Layout) -> List<Part> fails Refusal {
  claim if succeeds {
    every part in result { part.adds_up() }
  }

  var parts = List<Part>()
  for panel_name, panel in design.panels {
    whole = layout.block_of(panel_name)
    pieces = pieces_of(panel_name, panel, whole.x)
    for at, x in pieces {
      name = if pieces.size == 1 { panel_name } else { "{panel_name} {at + 1}" }
      parts.push(Part(name, panel_name, panel.across, Block { ..whole, x }, panel.edging))
    }
  }

  parts
}

// Where each of a panel's parts lies from left to right.
fn pieces_of(name: Str, panel: Panel, whole: Extent) -> List<Extent> fails Refusal {
  widest_bay = panel.widest_bay else return [whole]
  bays = divide(whole, panel.thickness, widest_bay) else fail :too_small(name)
  List.filled_by(bays.size - 1, at => Extent { low: bays[at].high, high: bays[at + 1].low })
}
