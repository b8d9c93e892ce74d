// Turns a cabinet's design into the parts for any ordered size. Compile a design once with
// `Plan.compile`, and then call `Plan.cut` for each order. Lengths are in tenths of a millimeter.

pub module

// A panic would end the design program, so each index and sum has to be proved.
must only panic explicitly

import ./src/design
import ./src/distances { distances_agree }
import ./src/dowels { are_joined, are_sound, drill }
import ./src/footing {
  refuse_tipping, refuse_unsupported_uprights, shelves_balance, shelves_stand, standing_parts,
}
import ./src/geometry
import ./src/hanging { are_all_there, are_placed_in_turn, hang, run_into_nothing }
import ./src/hinge
import ./src/hole
import ./src/layout { Layout }
import ./src/order
import ./src/parse { parse }
import ./src/part { are_apart, refuse_overlaps }
import ./src/pieces { cut_parts, follow_design, parts_reach_the_sides, reach_side }
import ./src/pins {
  are_clear, are_listed_in_order, are_pin_places, drill_pin_holes, fill_their_rows,
  spare_the_other_face,
}
import ./src/reasons { is_true_of }
import ./src/seams {
  held_seams_do_not_overhang, overhang_only_outward, refuse_unsupported_ends, seams_are_held,
}
import ./src/solving_order {
  finds_every_face, is_drawn_from, is_in_order, reaches_every_side, solving_order,
}
import ./src/spans { shelves_keep_to_spans, refuse_long_spans }

pub type Length = geometry.Length
pub type PositiveLength = geometry.PositiveLength
pub type Axis = geometry.Axis
pub type Face = geometry.Face
pub type Point = geometry.Point
pub type Extent = geometry.Extent
pub type Block = geometry.Block

pub type Drilling = design.Drilling
pub type DesignError = design.DesignError
pub type Mistake = design.Mistake

pub type Order = order.Order
pub type Refusal = order.Refusal
pub type Pair = order.Pair
pub type LongSpan = order.LongSpan
pub type CrampedLeaf = order.CrampedLeaf
pub type ShelfEnd = order.ShelfEnd

pub type Part = part.Part
pub type CutSize = part.CutSize
pub type Strip = part.Strip
pub type Hole = hole.Hole
pub type Dowel = dowels.Dowel
pub type Hinge = hinge.Hinge

// A compiled design. Cutting only reads it, so several threads can share one.
pub type Plan { source: design.Design, steps: List<design.Equation> }
  // Rule 2 in NOTES.md: the steps find every face, from the design's relationships alone.
  claim is_in_order(@steps) and is_drawn_from(@steps, @source.equations)
  claim finds_every_face(@steps, @source) and reaches_every_side(@source)
  // Rule 3: the fixed distances can all hold together.
  claim distances_agree(@source.equations)

// All that the factory needs to make one cabinet.
pub data Kit {
  parts: List<Part>,
  dowels: List<Dowel>,
  // These go leaf by leaf, from the lowest up.
  hinges: List<Hinge>,
  // These go part by part: the left face before the right, the front row before the back, and each
  // row from the lowest up.
  pin_holes: List<Hole>,
}

// Compiles the text of a design. It takes bytes, so that a file that isn't UTF-8 can't stop the
// caller's process. Only a comment can have anything but ASCII in it.
export fn Plan.compile(text: [u8]) -> Plan fails DesignError {
  source = parse(text.utf8_lossy())
  steps = solving_order(source)
  Plan { source, steps }
}

// The solving order, for a designer to read. Each step finds one face from those before it.
export fn Plan.describe_steps(self) -> List<Text> { @steps.map(step => "{step}") }

// Works out the parts for one order, or says why it can't be built.
export fn Plan.cut(self, ordered: Order) -> Kit fails Refusal {
  // The rules are numbered as in NOTES.md. Rule 3 is claimed of `Plan`, and rule 9 is only tested.
  //
  // Rules 1 and 2: the parts come from a layout of the ordered size that meets every relationship.
  // There's only one such layout, as `nothing_is_guessed` shows.
  claim if succeeds {
    any faces: Layout {
      faces.solves(@source, ordered) and follow_design(result.parts, @source, faces)
    }
  }

  // Rule 1: the parts reach each of the cabinet's sides, less any inset, and none goes beyond.
  claim if succeeds {
    every side: Face { reach_side(side, result.parts, @source, ordered) }
  }

  claim if succeeds {
    every each in result.parts {
      each.finished.x.high <= ordered.width
        and each.finished.y.high <= ordered.height
        and each.finished.z.high <= ordered.depth
    }
  }

  // Rule 1: each board and its strips fill their finished part exactly.
  claim if succeeds {
    every each in result.parts { each.adds_up() }
  }

  // Rule 4: no two parts overlap.
  claim if succeeds { are_apart(result.parts) }

  // Rule 5: every joint has its dowels, and there are no others.
  claim if succeeds { are_joined(@source.joints, result.parts, result.dowels) }

  // Rules 5 and 8: a dowel's holes line up on the grid, stay in their boards and meet no other.
  claim if succeeds { are_sound(result.dowels, result.parts, @source.drilling) }

  // Rule 6: every leaf has all its hinges, each in the best place that was free.
  claim if succeeds { are_all_there(result.hinges, @source, result.parts) }
  claim if succeeds {
    are_placed_in_turn(result.hinges, @source, result.parts, result.dowels)
  }

  // Rules 6 and 8: each cup lines up with its plate, and no hinge runs into a part or a hole.
  claim if succeeds { run_into_nothing(result.hinges, result.parts, result.dowels) }

  // Rule 7: each pin hole has a place in a row that the design asks for, and they're in order.
  claim if succeeds {
    are_pin_places(result.pin_holes, @source, result.parts)
      and are_listed_in_order(result.pin_holes, @source, result.parts)
  }

  // Rules 7 and 8: each pin hole is on a grid line, and stays in its board. This follows from the
  // claim above, but doesn't mention rows, so it still binds if their definition changes or slips.
  claim if succeeds {
    every each in result.pin_holes {
      each.is_sound(result.parts) and @source.drilling.has_line_at(each.position(result.parts, :y))
    }
  }

  // Rule 8: no pin hole runs into another hole.
  claim if succeeds { are_clear(result.pin_holes, result.dowels, result.hinges) }

  // Rule 8 is no excuse for bare rows. A place is only left out for a hole that's in its way, and
  // that isn't a pin hole in the other face, unless the part is from 101 to 111 mm deep.
  claim if succeeds {
    fill_their_rows(result.pin_holes, @source, result.parts, result.dowels, result.hinges)
  }

  claim if succeeds {
    spare_the_other_face(result.pin_holes, @source, result.parts)
  }

  // Rule 10: every shelf keeps to its span, and can do so on uprights that are held up themselves.
  claim if succeeds { shelves_keep_to_spans(@source, result.parts, result.dowels) }
  claim if succeeds { shelves_stand(@source, result.parts, result.dowels) }

  // Rule 11: no loose shelf tips.
  claim if succeeds { shelves_balance(@source, result.parts, result.dowels) }

  // Rule 12: each end that a split makes in a shelf is held up.
  claim if succeeds { seams_are_held(@source, result.parts, result.dowels) }

  // Rule 12: no piece of a shelf overhangs toward another. This follows from the claim above, but
  // measures as a span does, so it would catch a slip in that one's idea of what carries an end.
  claim if succeeds { overhang_only_outward(@source, result.parts, result.dowels) }

  // Rule 13: a refusal's reason is true.
  claim if fails refusal { is_true_of(refusal, @source, ordered) }

  faces = Layout.solve(@steps, @source.equations, ordered.outline())
  parts = cut_parts(@source, faces)
  proof parts_reach_the_sides(parts, @source, faces, ordered)
  refuse_overlaps(parts)
  drilled = drill(@source.joints, parts, @source.drilling)
  refuse_long_spans(@source, parts, drilled)
  standing = standing_parts(@source, parts, drilled)
  refuse_unsupported_uprights(standing, @source, parts, drilled)
  refuse_tipping(standing, @source, parts, drilled)
  hinges = hang(@source, parts, drilled)
  refuse_unsupported_ends(standing, @source, parts, drilled)
  proof held_seams_do_not_overhang(@source, parts, drilled)
  pin_holes = drill_pin_holes(@source, parts, drilled, hinges)
  Kit { parts, dowels: drilled, hinges, pin_holes }
}

// A sentence to show the designer.
export fn describe_error(error: DesignError) -> Text { "{error}" }

// A sentence to show whoever placed the order.
export fn describe_refusal(refusal: Refusal) -> Text { "{refusal}" }
