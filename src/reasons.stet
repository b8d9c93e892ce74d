// Says what it means for the reason that an order is refused with to be true. Only claims use it.

import ./design { Design }
import ./dowels { Dowel, are_joined, are_sound, names_failed_joint }
import ./footing { names_unsupported_upright, names_tipping_shelf, shelves_balance, shelves_stand }
import ./hanging { are_all_there, are_placed_in_turn, names_unhung_leaf }
import ./hinge { Hinge }
import ./layout { Layout }
import ./order { Order, Refusal }
import ./part { Part, are_apart, names_overlap }
import ./pieces { follow_design, names_unfit_panel }
import ./seams { names_unsupported_end }
import ./spans { shelves_keep_to_spans, names_weak_shelf }

pub spec fn is_true_of(refusal: Refusal, design: Design, ordered: Order) -> Bool {
  if not ordered.is_in_range() { return refusal == :bad_size }

  // This doesn't say which line or panel takes the blame.
  if every layout: Layout { not layout.solves(design, ordered) } {
    return refusal is :mismatch(_) | :outside(_) | :too_small(_)
  }

  any layout: Layout {
    layout.solves(design, ordered)
      and (names_unfit_panel(refusal, design, layout) or any parts: List<Part> {
        follow_design(parts, design, layout) and is_true_of_parts(refusal, design, parts)
      })
  }
}

spec fn is_true_of_parts(refusal: Refusal, design: Design, parts: [Part]) -> Bool {
  names_overlap(refusal, parts)
    or names_failed_joint(refusal, design.joints, parts, design.drilling)
    or any dowels: List<Dowel> {
      are_sound(dowels, parts, design.drilling)
        and are_joined(design.joints, parts, dowels)
        and (names_weak_shelf(refusal, design, parts, dowels)
          or names_unsupported_upright(refusal, design, parts, dowels)
          or (shelves_stand(design, parts, dowels)
            and names_tipping_shelf(refusal, design, parts, dowels))
          or (is_ready_for_hinges(design, parts, dowels)
            and names_unhung_leaf(refusal, design, parts, dowels))
          or (gets_its_hinges(design, parts, dowels)
            and names_unsupported_end(refusal, design, parts, dowels)))
    }
}

// Any other reason but a split end comes before a leaf that can't be hung.
spec fn is_ready_for_hinges(design: Design, parts: [Part], dowels: [Dowel]) -> Bool {
  are_apart(parts)
    and shelves_keep_to_spans(design, parts, dowels)
    and shelves_stand(design, parts, dowels)
    and shelves_balance(design, parts, dowels)
}

// Every other reason comes before a split end that nothing holds up.
spec fn gets_its_hinges(design: Design, parts: [Part], dowels: [Dowel]) -> Bool {
  is_ready_for_hinges(design, parts, dowels) and any hinges: List<Hinge> {
    are_all_there(hinges, design, parts) and are_placed_in_turn(hinges, design, parts, dowels)
  }
}
