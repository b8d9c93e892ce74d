// Runs a solving order for one ordered size, which gives the position of every face.

import ./design { Design, Equation, Offset, PanelFace, cabinet }
import ./distances { Placement, distances_agree, faces_in }
import ./geometry { Axis, Block, Extent, Face, Length }
import ./order { Order, Refusal }
import ./solving_order { finds_every_face, is_drawn_from, is_found, is_in_order }
import ./shares { exact_shares, first_shares }

// A face may lie outside the cabinet, since that's no fault in a divider that the order doesn't
// have.
pub type Layout { pub readonly outline: Block, positions: Map<PanelFace, Offset> }

// Follows `steps`, and then checks all of `equations`, since the steps only use some of them.
pub fn Layout.solve(steps: [Equation], equations: [Equation], outline: Block) -> Layout
    fails Refusal {
  proved require is_drawn_from(steps, equations)
  claim if succeeds { result.outline == outline }
  claim if succeeds {
    every step in steps { result.lookup(step.face) is not none }
  }

  // Every thickness, gap and meeting of faces is exact, from one side of the cabinet to the other.
  claim if succeeds {
    every equation in equations { result.satisfies(equation) }
  }

  claim if succeeds {
    every face: Face { result.puts_side_at(face, outline.position_of(face)) }
  }

  // It only gives up if there's no layout to find.
  claim if fails refusal {
    refusal is :mismatch(_) | :outside(_) | :too_small(_)
      and every other: Layout { not other.meets(equations, outline) }
  }

  var layout = Layout { outline, positions: Map() }
  for step in steps {
    invariant every other: Layout {
      if other.meets(equations, outline) { layout.is_part_of(other) }
    }

    position = layout.evaluate(step)
    layout.positions[step.face] = Offset.of(position) else fail :outside(step.face.panel)
  }

  for equation in equations {
    if layout.position(equation.face) != layout.evaluate(equation) { fail :mismatch(equation.line) }
  }

  layout
}

// The space that a panel takes up, with its edge strips and before it's split.
pub fn Layout.block_of(self, panel: Str) -> Block fails Refusal {
  require @has_panel(panel)
  claim if succeeds { @outline.contains(result) and @place_of(panel) == result }
  claim if fails refusal { @misplaces(panel, refusal) }

  claim if succeeds {
    every face: Face {
      @lookup(PanelFace { panel, face }) == result.position_of(face)
    }
  }

  Block { x: @extent_of(panel, :x), y: @extent_of(panel, :y), z: @extent_of(panel, :z) }
}

// The block between a panel's six faces, if they leave room for one inside the cabinet.
pub spec fn Layout.place_of(self, panel: Str) -> Block? {
  Block { x: try @between(panel, :x), y: try @between(panel, :y), z: try @between(panel, :z) }
}

// Where a panel lies along one axis, if its faces leave it room inside the cabinet.
pub spec fn Layout.between(self, panel: Str, axis: Axis) -> Extent? {
  low = try @lookup(PanelFace { panel, face: axis.low_face })
  high = try @lookup(PanelFace { panel, face: axis.high_face })
  if @outline.along(axis).low <= low < high <= @outline.along(axis).high {
    Extent { low, high }
  } else {
    none
  }
}

// Whether a refusal names this panel, and its faces leave it no room or put it outside.
pub spec fn Layout.misplaces(self, panel: Str, refusal: Refusal) -> Bool {
  any axis: Axis {
    inside = @outline.along(axis)
    @lookup(PanelFace { panel, face: axis.low_face }) is some(low)
      and @lookup(PanelFace { panel, face: axis.high_face }) is some(high)
      and match refusal {
        :too_small(name) => name == panel and low >= high
        :outside(name) => name == panel and low < high and (low < inside.low or high > inside.high)
        else => false
      }
  }
}

pub fn Layout.has_panel(self, panel: Str) -> Bool {
  Face.all.all(face => @lookup(PanelFace { panel, face }) is not none)
}

pub spec fn Layout.covers(self, design: Design) -> Bool {
  every panel, _ in design.panels { @has_panel(panel) }
}

pub fn Layout.extent_of(self, panel: Str, axis: Axis) -> Extent fails Refusal {
  require @has_panel(panel)
  claim if succeeds { @between(panel, axis) == result }
  claim if fails refusal { @between(panel, axis) is none and @misplaces(panel, refusal) }

  low = @position(PanelFace { panel, face: axis.low_face })
  high = @position(PanelFace { panel, face: axis.high_face })
  if low >= high { fail :too_small(panel) }
  if low < @outline.along(axis).low or high > @outline.along(axis).high { fail :outside(panel) }
  Extent { low, high }
}

// Where an equation puts its face.
fn Layout.evaluate(self, equation: Equation) -> Int fails Refusal {
  match equation.formula {
    :offset(from, distance) => @position(from) + distance
    :spaced(row) => {
      start = @position(row.from)
      clear =
        Size.of(@position(row.to) - start - row.boards) else fail :too_small(equation.face.panel)
      start + row.boards_before + first_shares(clear, row.gaps, row.gaps_before)
    }
  }
}

fn Layout.position(self, face: PanelFace) -> Offset {
  @lookup(face) else panic("a solving order finds each face before it's read")
}

pub fn Layout.lookup(self, face: PanelFace) -> Offset? {
  if face.panel == cabinet { @outline.position_of(face.face) } else { @positions.get(face) }
}

// Whether a layout has the ordered size, and meets every one of a design's relationships.
pub spec fn Layout.solves(self, design: Design, ordered: Order) -> Bool {
  (every face: Face { @puts_side_at(face, ordered.position_of(face)) })
    and every equation in design.equations { @satisfies(equation) }
}

spec fn Layout.meets(self, equations: [Equation], outline: Block) -> Bool {
  (every face: Face { @puts_side_at(face, outline.position_of(face)) })
    and every equation in equations { @satisfies(equation) }
}

spec fn Layout.is_part_of(self, other: Layout) -> Bool {
  every face: PanelFace { @lookup(face) is none or @lookup(face) == other.lookup(face) }
}

pub spec fn Layout.puts_side_at(self, face: Face, position: Int) -> Bool {
  @lookup(PanelFace { panel: cabinet, face }) is some(found) and found == position
}

pub spec fn Layout.satisfies(self, equation: Equation) -> Bool {
  position = @lookup(equation.face) else return false
  match equation.formula {
    :offset(from, distance) => @lookup(from) is some(start) and position == start + distance
    :spaced(row) => @lookup(row.from) is some(start)
      and @lookup(row.to) is some(end)
      and end - start >= row.boards
      and position - start - row.boards_before
        == exact_shares(end - start - row.boards, row.gaps, row.gaps_before)
  }
}

// A design that has a solving order leaves nothing open. At one ordered size, any two layouts that
// meet its relationships agree on every face of every panel.
pub proof fn nothing_is_guessed(design: Design, steps: [Equation], a: Layout, b: Layout) {
  require is_in_order(steps) and is_drawn_from(steps, design.equations)
  require finds_every_face(steps, design)
  require a.outline == b.outline
  require every equation in design.equations { a.satisfies(equation) and b.satisfies(equation) }

  claim every panel, _ in design.panels {
    every face: Face {
      a.lookup(PanelFace { panel, face }) == b.lookup(PanelFace { panel, face })
    }
  }

  prove every step in steps { a.satisfies(step) and b.satisfies(step) }

  prove every count in 0..=steps.size {
    every face: PanelFace {
      if is_found(face, steps[..count]) { a.lookup(face) == b.lookup(face) }
    }
  }
}

// If any order of a design has a layout, its distances agree, so it's never called contradictory.
pub proof fn a_layout_shows_agreement(design: Design, ordered: Order, layout: Layout) {
  require ordered.is_in_range() and layout.solves(design, ordered)
  claim distances_agree(design.equations)

  placement = layout.placement(faces_in(design.equations))
  prove placement.keeps_all(design.equations)
}

spec fn Layout.placement(self, faces: [PanelFace]) -> Placement {
  claim every face in faces {
    if @lookup(face) is some(position) { result.position(face) == position }
  }

  face = faces.last() else return Placement { positions: SpecMap() }
  before = @placement(faces[..faces.size - 1])
  position = @lookup(face) else return before
  Placement { positions: before.positions.with_entry(face, position) }
}
