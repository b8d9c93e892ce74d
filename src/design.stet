// What a designer says about a cabinet. None of it depends on the ordered size.

import ./geometry { Axis, Face, Length, PositiveLength, max_length, millimeters }

// The name by which a design refers to the outside of the ordered cabinet.
pub const cabinet = "cabinet"

pub data Design {
  panels: Map<Text, Panel> = Map(),
  equations: List<Equation> = [],
  joints: List<Joint> = [],
  drilling: Drilling = standard_drilling,
  // The line that gives the drilling, if one does.
  drilling_line: Int? = none,
}

// Whether a panel is declared and isn't a divider, which a narrow order goes without.
pub spec fn Design.always_has(self, name: Str) -> Bool {
  @panels.get(name) is some(panel) and panel.widest_bay is none
}

// A board, whose thickness lies along the axis `across`.
pub data Panel {
  line: Int,
  across: Axis,
  thickness: PositiveLength,
  edging: Edging = [0; 6],
  // Only a shelf has this.
  allowed_span: Length? = none,
  // Only a divider has this. It's repeated across an opening until no bay is wider, and its left
  // and right faces stand for the ends of that opening.
  widest_bay: PositiveLength? = none,
  // These apply in turn, each to the pieces that the one before it left.
  splits: List<Split> = [],
  // Only a hinged panel has this. Each of its parts is a leaf.
  hinging: Hinging? = none,
  // The faces that get rows of holes for shelf pins. Only an upright or a divider has any.
  pin_faces: List<Face> = [],
}

// The edge that a panel's leaves try first, and the uprights and dividers that may carry them.
pub data Hinging { line: Int, edge: Face, uprights: List<Text> } where edge.axis == :x

// A hinge's two plate holes are this far apart, so the grid's lines have to be too.
pub const plate_pitch = 320

pub const plate_depth = 80
pub const cup_depth = 130
pub const pin_depth = 80

// A way to split a panel into pieces that lie side by side.
pub type Split =
  // The pieces stop short of each of this divider's parts by the gap, like shelves or inset doors.
  | at(Text, Length)
  // The pieces are the gap apart, over the middle of each of this divider's parts.
  | over(Text, Length)
  // The pieces are equal, no wider than this, and the gap apart.
  | wider_than(PositiveLength, Length)

// The thickness of the strip on each of a panel's faces, in the order of `Face`, or 0 for none.
pub type Edging = [Length; 6]

// A row of dowels from a panel's edge into the broad face of the panel `into`.
pub data Joint { edge: PanelFace, into: Text }

// The grid has a line every `pitch` along each axis, from `first_line` inside the cabinet's left,
// bottom or front. The rest is the size of a dowel's holes.
pub data Drilling {
  pitch: PositiveLength,
  first_line: Length,
  diameter: PositiveLength,
  edge_depth: PositiveLength,
  face_depth: PositiveLength,
} where pitch > diameter + 1

// The 32 mm system, with holes for dowels of 8 by 30 mm.
const standard_drilling = Drilling {
  pitch: 320,
  first_line: 370,
  diameter: 80,
  edge_depth: 200,
  face_depth: 120,
}

// The first line of the grid that's at or beyond a position.
pub fn Drilling.line_from(self, position: Int) -> Int {
  require position <= 2 * max_length
  claim @has_line_at(result) and result >= position
  claim every line in position..result { not @has_line_at(line) }

  if position <= @first_line {
    @first_line
  } else {
    @first_line + (position - @first_line).round_up(@pitch)
  }
}

pub spec fn Drilling.has_line_at(self, position: Int) -> Bool {
  position >= @first_line and (position - @first_line) % @pitch == 0
}

pub proof fn lines_are_a_pitch_apart(drilling: Drilling, line: Int) {
  require drilling.has_line_at(line)
  claim every other in line + 1..line + drilling.pitch { not drilling.has_line_at(other) }
}

// One face of a panel, or of the cabinet. These are the unknowns of a design.
pub data PanelFace { panel: Text, face: Face }

pub PanelFace is Shown {
  fn text(self) -> Text { "{@panel}.{@face}" }
}

// A relationship from the design's `line`, which says that `face` lies where `formula` puts it.
pub data Equation { line: Int, face: PanelFace, formula: Formula }
  where if formula is :offset(from, _) { from.face.axis == face.face.axis }

pub type Offset = Int where -max_length <= it <= max_length

pub type Formula = offset(PanelFace, Offset) | spaced(Spacing)

// The place of one panel in a row that's spaced evenly through the opening between two faces.
pub data Spacing {
  from: PanelFace,
  to: PanelFace,
  // The thickness of all of the row's panels, and of those before this one.
  boards: Length,
  boards_before: Length,
  // How many gaps the row has, and how many come before this panel.
  gaps: Size,
  gaps_before: Size,
} where 0 < gaps_before < gaps

// The faces that have to be known before a formula can be worked out.
pub fn Formula.inputs(self) -> List<PanelFace> {
  match self {
    :offset(from, _) => [from]
    :spaced(spacing) => [spacing.from, spacing.to]
  }
}

// The same relationship, solved for its other face. A spaced panel doesn't say where the ends of
// its opening are, so that equation stays as it is.
pub fn Equation.reversed(self) -> Equation {
  :offset(from, distance) = @formula else return self
  Equation { line: @line, face: from, formula: :offset(@face, -distance) }
}

pub Equation is Shown {
  fn text(self) -> Text {
    match @formula {
      :offset(from, 0) => "{@face} = {from}"
      :offset(from, distance) if distance < 0 => "{@face} = {from} - {millimeters(-distance)}"
      :offset(from, distance) => "{@face} = {from} + {millimeters(distance)}"
      :spaced(row) =>
        "{@face} = after gap {row.gaps_before} of {row.gaps} between {row.from} and {row.to}"
    }
  }
}

pub type Mistake =
  // A line can't be read, or asks for something that can't be built at any size.
  | invalid
  // Nothing says where a face lies.
  | undetermined
  // Two relationships can't both hold at any size.
  | contradictory

// Why a design was rejected. Lines count from 1, and there's none if no one line is at fault.
pub data DesignError { mistake: Mistake, line: Int?, message: Text }

pub DesignError is Shown {
  fn text(self) -> Text {
    if @line is some(line) { "line {line}: {@message}" } else { @message }
  }
}
