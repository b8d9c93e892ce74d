// What a customer orders, and why an order can be refused.

import ./geometry { Block, Extent, Face, Length, max_length, millimeters }

// The outside of a cabinet, in tenths of a millimeter.
pub data Order { width: Int, height: Int, depth: Int }

// The space that the cabinet has to fill, with its left, bottom and front faces at 0.
pub fn Order.outline(self) -> Block fails Refusal {
  claim succeeds == @is_in_range()
  claim if fails refusal { refusal == :bad_size }

  claim if succeeds {
    result.x.low == 0
      and result.y.low == 0
      and result.z.low == 0
      and result.x.high == @width
      and result.y.high == @height
      and result.z.high == @depth
  }

  Block { x: extent_of(@width), y: extent_of(@height), z: extent_of(@depth) }
}

pub spec fn Order.is_in_range(self) -> Bool {
  every length in [@width, @height, @depth] { 0 < length <= max_length }
}

// Where one of the cabinet's sides lies.
pub spec fn Order.position_of(self, face: Face) -> Int {
  match face {
    :left | :bottom | :front => 0
    :right => @width
    :top => @height
    :back => @depth
  }
}

fn extent_of(length: Int) -> Extent fails Refusal {
  if not 0 < length <= max_length { fail :bad_size }
  Extent { low: 0, high: length }
}

// The names of two parts.
pub data Pair { first: Text, second: Text }

// An overhang counts as a span of twice its length.
pub data LongSpan { shelf: Text, span: Int, allowed: Length }

// A leaf that needs this many hinges, and has no place on its upright for one of them.
pub data CrampedLeaf { leaf: Text, upright: Text, hinges: Size }

// The left or right end of one of a shelf's parts.
pub data ShelfEnd { shelf: Text, end: Face }

// C callers know these by number, so a new one goes last.
pub type Refusal =
  // The width, height or depth isn't from 0.1 mm to 100 m.
  | bad_size
  // The relationship on this line of the design doesn't hold at the ordered size.
  | mismatch(Int)
  // This panel would stick out of the cabinet.
  | outside(Text)
  // There's no room for this panel.
  | too_small(Text)
  | overlap(Pair)
  // The first part's edge lies against the second, but they have no room for two dowels.
  | loose_joint(Pair)
  // Nothing holds up this shelf, or this upright that a shelf needs in order to keep to its span.
  | unsupported(Text)
  | long_span(LongSpan)
  // This part of a shelf has no dowel, and its middle isn't over or between its uprights.
  | tips(Text)
  // Neither edge of this leaf is at an upright that may carry it.
  | nothing_to_hang_on(Text)
  | no_room_for_hinges(CrampedLeaf)
  // A split made this end, and nothing holds it up.
  | unsupported_end(ShelfEnd)
  // The first part's edge is joined to the second, but they're apart or only meet along a line.
  | not_touching(Pair)

pub Refusal is Shown {
  fn text(self) -> Text {
    match self {
      :bad_size => "each dimension has to be from 0.1 mm to {millimeters(max_length)}"
      :mismatch(line) => "line {line} of the design doesn't hold at this size"
      :outside(panel) => "{panel} would stick out of the cabinet"
      :too_small(panel) => "there's no room for {panel}"
      :overlap(pair) => "{pair.first} and {pair.second} would overlap"
      :loose_joint(pair) => "there's no room for two dowels from {pair.first} into {pair.second}"
      :unsupported(shelf) => "nothing holds {shelf} up"
      :long_span(long) => "{long.shelf} would span {millimeters(long.span)}, and may only span {millimeters(long.allowed)}"
      :tips(shelf) => "{shelf} would tip"
      :nothing_to_hang_on(leaf) => "{leaf} has nothing to hang on"
      :no_room_for_hinges(cramped) =>
        "there's no room for {cramped.hinges} hinges from {cramped.leaf} onto {cramped.upright}"
      :unsupported_end(free) => "nothing holds up the {free.end} end of {free.shelf}"
      :not_touching(pair) => "{pair.first} is joined to {pair.second}, but doesn't touch it"
    }
  }
}
