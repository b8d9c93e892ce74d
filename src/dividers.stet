// Places as many dividers in an opening as its width calls for.

import ./design { Design, Panel }
import ./geometry { Extent, Length, PositiveLength }
import ./layout { Layout }
import ./order { Refusal }
import ./shares { can_divide, divide, is_division, piece_count, piece_start }

pub fn dividers_of(name: Str, design: Design, layout: Layout) -> List<Extent> fails Refusal {
  proved require layout.covers(design)

  claim if succeeds {
    every divider: Extent {
      result.has(divider) == is_divider(divider, name, design, layout)
    }
  }

  claim if succeeds { are_rising(result) }
  claim if succeeds {
    every divider in result { divider.length() == result[0].length() }
  }

  claim if fails refusal { names_misplaced_panel(refusal, design, layout) }

  panel = design.panels.get(name) else panic("parse checks that a divider is declared")
  widest_bay = panel.widest_bay else panic("parse only lets a panel be split by a divider")
  dividers_in(layout.extent_of(name, :x), panel.thickness, widest_bay) else fail :too_small(name)
}

// Where each divider lies. The list is empty if the opening is narrow enough as it is.
pub fn dividers_in(
  opening: Extent,
  thickness: PositiveLength,
  widest_bay: PositiveLength,
) -> List<Extent>? {
  claim (result is not none) == can_divide(opening, thickness, widest_bay)

  claim if result is some(dividers) {
    every divider in dividers { divider.length() == thickness and opening.contains(divider) }
  }

  claim if result is some(dividers) { leave_equal_bays(dividers, opening, thickness, widest_bay) }
  claim if result is some(dividers) { are_rising(dividers) }
  claim if result is some(dividers) {
    every divider: Extent {
      dividers.has(divider) == stands_in(divider, opening, thickness, widest_bay)
    }
  }

  bays = try divide(opening, thickness, widest_bay)
  List.filled_by(bays.size - 1, at => Extent { low: bays[at].high, high: bays[at + 1].low })
}

// Whether the dividers and the bays between them fill an opening, with as few bays as will do.
pub spec fn leave_equal_bays(
  dividers: [Extent],
  opening: Extent,
  thickness: Int,
  widest_bay: Int,
) -> Bool {
  any bays: List<Extent> {
    is_division(bays, opening, thickness, widest_bay)
      and bays.size == dividers.size + 1
      and every at, divider in dividers {
        bays[at].high == divider.low and divider.high == bays[at + 1].low
      }
  }
}

pub spec fn is_divider(divider: Extent, name: Str, design: Design, layout: Layout) -> Bool {
  design.panels.get(name) is some(panel)
    and panel.widest_bay is some(widest_bay)
    and layout.between(name, :x) is some(opening)
    and stands_in(divider, opening, panel.thickness, widest_bay)
}

pub spec fn stands_in(
  divider: Extent,
  opening: Extent,
  thickness: Length,
  widest_bay: PositiveLength,
) -> Bool {
  divider.length() == thickness and any bay in 1..piece_count(opening, thickness, widest_bay) {
    divider.high == piece_start(bay, opening, thickness, widest_bay)
  }
}

spec fn are_rising(extents: [Extent]) -> Bool {
  every i in 0..extents.size {
    every j in 0..i { extents[j].high <= extents[i].low }
  }
}

// Whether a panel is a divider whose opening is narrow enough without it.
pub spec fn is_left_out(name: Str, panel: Panel, layout: Layout) -> Bool {
  panel.widest_bay is some(widest_bay)
    and layout.between(name, :x) is some(opening)
    and opening.length() <= widest_bay
}

// Whether a refusal names a panel that the order needs and the layout has no place for, or a
// divider that would leave no room for its bays.
pub spec fn names_misplaced_panel(refusal: Refusal, design: Design, layout: Layout) -> Bool {
  any name, panel in design.panels {
    (layout.misplaces(name, refusal) and not is_left_out(name, panel, layout))
      or (refusal == :too_small(name)
        and panel.widest_bay is some(widest_bay)
        and layout.between(name, :x) is some(opening)
        and not can_divide(opening, panel.thickness, widest_bay))
  }
}
