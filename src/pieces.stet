// Turns each panel into as many parts as the ordered width calls for.

import ./design { Design, Panel, PanelFace, cabinet }
import ./dividers { dividers_in, is_left_out, leave_equal_bays, names_misplaced_panel, stands_in }
import ./geometry { Block, Extent, Face }
import ./layout { Layout }
import ./order { Order, Refusal }
import ./part { Part, leaves_board }
import ./solving_order { reaches_every_side }
import ./splits { add_up, are_left_by, run_out_of_room, split_panel }

// Returns the parts in the order that their panels were declared, and then from left to right.
pub fn cut_parts(design: Design, layout: Layout) -> List<Part> fails Refusal {
  proved require layout.covers(design)
  claim if succeeds { follow_design(result, design, layout) }
  claim if fails refusal { names_unfit_panel(refusal, design, layout) }

  claim if succeeds {
    every part in result { part.adds_up() and layout.outline.contains(part.finished) }
  }

  var parts = List<Part>()
  for name, panel in design.panels {
    invariant every part in parts { design.panels.has(part.panel) and not _rest.has(part.panel) }
    invariant every done, each in design.panels {
      _rest.has(done)
        or are_parts_of(done, each, parts.filter(part => part.panel == done), design, layout)
    }

    added = parts_of(name, panel, design, layout)
    prove parts.filter(part => part.panel == name).is_empty()
    prove added.filter(part => part.panel == name) == added
    prove every other, _ in design.panels {
      other == name or added.filter(part => part.panel == other).is_empty()
    }

    parts.append(added)
  }

  parts
}

fn parts_of(panel_name: Str, panel: Panel, design: Design, layout: Layout) -> List<Part>
    fails Refusal {
  proved require layout.covers(design) and design.panels.get(panel_name) == panel
  claim if fails refusal { names_unfit_panel(refusal, design, layout) }
  claim if succeeds { are_parts_of(panel_name, panel, result, design, layout) }

  claim if succeeds {
    every part in result {
      part.panel == panel_name and part.adds_up() and layout.outline.contains(part.finished)
    }
  }

  // A divider's height and depth only have to fit an order that has one.
  if panel.widest_bay is some(widest) and layout.extent_of(panel_name, :x).length() <= widest {
    return []
  }

  whole = layout.block_of(panel_name)
  pieces = pieces_of(panel_name, panel, whole.x, design, layout)
  var parts = List<Part>()
  for at, x in pieces {
    name = if pieces.size == 1 { panel_name } else { "{panel_name} {at + 1}" }
    parts.push(Part(name, panel_name, panel.across, Block { ..whole, x }, panel.edging))
  }

  parts
}

// Where each of a panel's parts lies from left to right.
fn pieces_of(name: Str, panel: Panel, whole: Extent, design: Design, layout: Layout) -> List<Extent>
    fails Refusal {
  proved require layout.covers(design) and design.panels.get(name) == panel
  proved require layout.place_of(name)?.x == whole
  claim if succeeds { are_pieces_of(panel, result, whole, design, layout) }
  claim if fails refusal { names_unfit_panel(refusal, design, layout) }

  claim if succeeds {
    every piece in result { whole.contains(piece) }
  }

  if panel.widest_bay is some(widest_bay) {
    return dividers_in(whole, panel.thickness, widest_bay) else fail :too_small(name)
  }

  split_panel(name, whole, panel.splits, design, layout)
}

// Whether these are all of the parts that a design has in a layout, and no others.
pub spec fn follow_design(parts: [Part], design: Design, layout: Layout) -> Bool {
  (every part in parts { design.panels.has(part.panel) }) and every name, panel in design.panels {
    are_parts_of(name, panel, parts.filter(part => part.panel == name), design, layout)
  }
}

// Whether each part has its panel's name, strips, height and depth, and they share out its width.
spec fn are_parts_of(
  name: Str,
  panel: Panel,
  parts: [Part],
  design: Design,
  layout: Layout,
) -> Bool {
  opaque

  if is_left_out(name, panel, layout) { return parts.is_empty() }

  whole = layout.place_of(name) else return false
  are_pieces_of(panel, parts.map(part => part.finished.x), whole.x, design, layout)
    and every at, part in parts {
      is_name_of(part.name, name, at, parts.size)
        and part.across == panel.across
        and part.finished.y == whole.y
        and part.finished.z == whole.z
        and part.is_edged(panel.edging)
    }
}

spec fn are_pieces_of(
  panel: Panel,
  pieces: [Extent],
  whole: Extent,
  design: Design,
  layout: Layout,
) -> Bool {
  if panel.widest_bay is some(widest_bay) {
    // The second half ties these parts to the dividers that other panels are split at.
    leave_equal_bays(pieces, whole, panel.thickness, widest_bay) and every divider: Extent {
      pieces.has(divider) == stands_in(divider, whole, panel.thickness, widest_bay)
    }
  } else {
    add_up(pieces, whole, panel.splits, design, layout)
      and are_left_by(panel.splits, pieces, whole, design, layout)
  }
}

// Whether a refusal names a panel that has no place, one that its splits leave nothing of, or a
// part that its strips leave nothing of.
pub spec fn names_unfit_panel(refusal: Refusal, design: Design, layout: Layout) -> Bool {
  if names_misplaced_panel(refusal, design, layout) { return true }

  :too_small(named) = refusal else return false
  any name, panel in design.panels {
    layout.place_of(name) is some(whole)
      and ((named == name and run_out_of_room(panel.splits, whole.x, design, layout))
        or any pieces: List<Extent> {
          are_pieces_of(panel, pieces, whole.x, design, layout) and any at, x in pieces {
            is_name_of(named, name, at, pieces.size)
              and not leaves_board(panel.edging, Block { ..whole, x })
          }
        })
  }
}

spec fn is_name_of(name: Str, panel: Str, at: Int, count: Int) -> Bool {
  name.bytes == if count == 1 { panel.bytes } else { panel.bytes + [' '] + signed_decimal(at + 1) }
}

// Whether some part is flush with a side of the ordered size, or as far from it as the design says.
pub spec fn reach_side(face: Face, parts: [Part], design: Design, ordered: Order) -> Bool {
  (side, position) = (PanelFace { panel: cabinet, face }, ordered.position_of(face))
  any equation in design.equations {
    equation.formula is :offset(from, distance)
      and ((from == side and has_face_at(equation.face, position + distance, parts))
        or (equation.face == side and has_face_at(from, position - distance, parts)))
  }
}

spec fn has_face_at(face: PanelFace, position: Int, parts: [Part]) -> Bool {
  any part in parts {
    part.panel == face.panel and part.finished.position_of(face.face) == position
  }
}

pub proof fn parts_reach_the_sides(parts: [Part], design: Design, layout: Layout, ordered: Order) {
  require reaches_every_side(design) and layout.solves(design, ordered)
  require follow_design(parts, design, layout)
  claim every face: Face { reach_side(face, parts, design, ordered) }

  prove every face: PanelFace {
    if design.always_has(face.panel) {
      layout.lookup(face) is some(position) and has_face_at(face, position, parts)
    }
  } by {
    panel_faces_are_part_faces(face, parts, design, layout)
  }
}

// However a panel is split, each of its six faces is a face of one of its parts.
proof fn panel_faces_are_part_faces(
  face: PanelFace,
  parts: [Part],
  design: Design,
  layout: Layout,
) {
  require follow_design(parts, design, layout) and design.always_has(face.panel)
  claim layout.lookup(face) is some(position) and has_face_at(face, position, parts)

  own = parts.filter(part => part.panel == face.panel)
  prove are_parts_of(face.panel, design.panels[face.panel], own, design, layout)
}
