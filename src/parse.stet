// Reads a design's text, which has one statement on each line. README.md describes them.

import ./design {
  Design, Drilling, Equation, Hinging, Joint, Offset, Panel, PanelFace, Spacing, Split, cabinet,
  cup_depth, pin_depth, plate_depth, plate_pitch,
}
import ./geometry { Axis, Face, Length, millimeters, radius }
import ./line { Line }

pub fn parse(text: Str) -> Design {
  // A lone carriage return ends a line too, or a comment could hide the statement after it.
  plain = text.trim_prefix("\u{feff}").replace("\r\n", "\n").replace("\r", "\n")
  var design = Design {}
  for index, content in plain.lines() {
    var line = Line(index + 1, content)
    if not line.is_finished() { read_statement(edit design, edit line) }
    line.finish()
  }

  design
}

fn read_statement(edit design: Design, edit line: Line) {
  match line.word("a statement") {
    "upright" => read_panels(edit design, edit line, :x)
    "flat" => read_panels(edit design, edit line, :y)
    "facing" => read_panels(edit design, edit line, :z)
    "shelf" => read_shelves(edit design, edit line)
    "divider" => read_divider(edit design, edit line)
    "size" => read_size(edit design, edit line)
    "flush" => read_flush(edit design, edit line)
    "inset" => read_inset(edit design, edit line)
    "meet" => read_meet(edit design, edit line)
    "join" => read_join(edit design, edit line)
    "drill" => read_drill(edit design, edit line)
    "gap" => read_gap(edit design, edit line)
    "space" => read_space(edit design, edit line)
    "split" => read_split(edit design, edit line)
    "edge" => read_edge(edit design, edit line)
    "hinge" => read_hinge(edit design, edit line)
    "pins" => read_pins(edit design, edit line)
    other => fail line.error("\"{other}\" isn't a statement")
  }
}

// upright left_side, right_side 19
fn read_panels(edit design: Design, edit line: Line, across: Axis) {
  names = line.names()
  thickness = line.positive_length()
  for name in names {
    declare(edit design, line, name, Panel { line: line.number, across, thickness })
    set_size(edit design, line, name, across, thickness)
  }
}

// shelf lower, upper 19 span 800
fn read_shelves(edit design: Design, edit line: Line) {
  names = line.names()
  thickness = line.positive_length()
  line.keyword("span")
  allowed_span = line.positive_length()
  for name in names {
    declare(edit design, line, name, Panel {
      line: line.number,
      across: :y,
      thickness,
      allowed_span,
    })

    set_size(edit design, line, name, :y, thickness)
  }
}

// divider middle 19 between left_side.right and right_side.left when over 800
fn read_divider(edit design: Design, edit line: Line) {
  name = line.name()
  thickness = line.positive_length()
  (from, to) = read_opening(design, edit line)
  if from.face.axis != :x {
    fail line.error("a divider goes between a right face and a left one")
  }

  line.keyword("when")
  line.keyword("over")
  widest_bay = line.positive_length()

  declare(edit design, line, name, Panel { line: line.number, across: :x, thickness, widest_bay })
  for (end, opening) in [(Face.left, from), (Face.right, to)] {
    face = PanelFace { panel: name, face: end }
    design.equations.push(Equation { line: line.number, face, formula: :offset(opening, 0) })
  }
}

// size plinth height 80
fn read_size(edit design: Design, edit line: Line) {
  names = line.names()
  wanted = "width, height or depth"
  dimension = line.word(wanted)
  axis = Axis.all.first_where(axis => axis.dimension == dimension)
    else fail line.error("expected {wanted}")
  size = line.positive_length()
  for name in names { set_size(edit design, line, name, axis, size) }
}

// flush top, bottom with left_side at front, back
fn read_flush(edit design: Design, edit line: Line) {
  names = line.names()
  line.keyword("with")
  read_outline(edit design, edit line, names, 0)
}

// inset door 2 from cabinet at left, right
fn read_inset(edit design: Design, edit line: Line) {
  names = line.names()
  inset = line.length()
  line.keyword("from")
  read_outline(edit design, edit line, names, inset)
}

// Reads "cabinet at left, right", and sets those faces of each panel in from the same ones there.
fn read_outline(edit design: Design, edit line: Line, names: [Text], inset: Length) {
  outline = line.name()
  for face in line.faces() {
    from = PanelFace { panel: outline, face }
    offset = if face.is_high { -inset } else { inset }
    for panel in names {
      relate(edit design, line, PanelFace { panel, face }, from, offset)
    }
  }
}

// meet lower.back, upper.back with back.front
fn read_meet(edit design: Design, edit line: Line) {
  faces = line.panel_faces()
  line.keyword("with")
  other = line.panel_face()
  for face in faces { meet(edit design, line, face, other) }
}

// join bottom.left, top.left to left_side.right
fn read_join(edit design: Design, edit line: Line) {
  edges = line.panel_faces()
  line.keyword("to")
  face = line.panel_face()
  for edge in edges {
    meet(edit design, line, edge, face)
    add_joint(edit design, line, edge, face.panel)
  }
}

// drill grid 32 from 37 dowel 8 edge 20 face 12
fn read_drill(edit design: Design, edit line: Line) {
  if not design.panels.is_empty() { fail line.error("drill has to come before the first panel") }
  if design.drilling_line is some(earlier) {
    fail line.error("the drilling is already given on line {earlier}")
  }

  line.keyword("grid")
  pitch = line.positive_length()
  line.keyword("from")
  first_line = line.length()
  line.keyword("dowel")
  diameter = line.positive_length()
  line.keyword("edge")
  edge_depth = line.positive_length()
  line.keyword("face")
  face_depth = line.positive_length()

  if pitch <= diameter + 1 {
    fail line.error("holes on this grid would run into each other")
  }

  design.drilling = Drilling { pitch, first_line, diameter, edge_depth, face_depth }
  design.drilling_line = line.number
}

// gap 1.5 between door.back and left_side.front
fn read_gap(edit design: Design, edit line: Line) {
  gap = line.length()
  (from, to) = read_opening(design, edit line)
  relate(edit design, line, to, from, gap)
}

// space lower, upper between bottom.top and top.bottom
fn read_space(edit design: Design, edit line: Line) {
  names = line.names()
  (from, to) = read_opening(design, edit line)
  var boards: Length = 0, boards_before = Map<Text, Length>()
  for name in names {
    panel = find_panel(design, line, name)
    if panel.across != from.face.axis { fail line.error("{name} isn't parallel to {from}") }
    if boards_before.has(name) { fail line.error("{name} is listed twice") }
    boards_before[name] = boards
    boards = Length.of(boards + panel.thickness)
      else fail line.error("these panels are thicker than any cabinet")
  }

  placed = boards_before.entry_list()
  for at, entry in placed {
    face = PanelFace { panel: entry.key, face: from.face.axis.low_face }
    check_face(design, line, face)
    row = Spacing {
      from,
      to,
      boards,
      boards_before: entry.value,
      gaps: placed.size + 1,
      gaps_before: at + 1,
    }

    design.equations.push(Equation { line: line.number, face, formula: :spaced(row) })
  }
}

// Reads "between bottom.top and top.bottom", and returns the opening's lower end first.
fn read_opening(design: Design, edit line: Line) -> (PanelFace, PanelFace) {
  line.keyword("between")
  first = line.panel_face()
  line.keyword("and")
  second = line.panel_face()
  check_facing(design, line, first, second)
  if first.face.is_high { (first, second) } else { (second, first) }
}

// split lower, upper at middle joined
// split door over middle gap 3
// split door wider than 600 gap 3
fn read_split(edit design: Design, edit line: Line) {
  names = line.names()
  split = read_split_rule(design, edit line)
  for name in names {
    var panel = find_panel(design, line, name)
    if panel.across == :x {
      fail line.error("{name} is upright, so it has no width to split")
    }

    panel.splits.push(split)
    design.panels[name] = panel
  }

  if split is :at(divider, 0) and line.accept("joined") {
    for panel in names {
      for face in [Face.left, :right] {
        add_joint(edit design, line, PanelFace { panel, face }, divider)
      }
    }
  }
}

fn read_split_rule(design: Design, edit line: Line) -> Split {
  if line.accept("wider") {
    line.keyword("than")
    widest = line.positive_length()
    return :wider_than(widest, read_optional_gap(edit line))
  }

  is_over = line.accept("over")
  if not is_over and not line.accept("at") {
    fail line.error(`expected "at", "over" or "wider than"`)
  }

  divider = line.name()
  if find_panel(design, line, divider).widest_bay is none {
    fail line.error("{divider} isn't a divider")
  }

  gap = read_optional_gap(edit line)
  if is_over { :over(divider, gap) } else { :at(divider, gap) }
}

fn read_optional_gap(edit line: Line) -> Length {
  if line.accept("gap") { line.length() } else { 0 }
}

// edge top, bottom 2 at front
fn read_edge(edit design: Design, edit line: Line) {
  names = line.names()
  thickness = line.positive_length()
  faces = line.faces()
  for name in names {
    var panel = find_panel(design, line, name)
    for face in faces {
      if face.axis == panel.across { fail line.error("{name}.{face} isn't an edge") }
      if panel.edging[Int(face)] > 0 { fail line.error("{name}.{face} already has a strip") }
      panel.edging[Int(face)] = thickness
    }

    design.panels[name] = panel
  }
}

// hinge door at left on left_side, divider, right_side
fn read_hinge(edit design: Design, edit line: Line) {
  names = line.names()
  line.keyword("at")
  edge = read_hinged_edge(edit line)
  line.keyword("on")
  uprights = line.names()
  for name in uprights {
    check_drillable_upright(design, line, name, "hinge", plate_depth)
  }

  for name in names {
    add_hinging(edit design, line, name, Hinging { line: line.number, edge, uprights })
  }

  // The drilling comes before the first panel, so it can't change after this.
  if design.drilling.pitch != plate_pitch {
    fail line.error("hinges need a grid of {millimeters(plate_pitch)}")
  }
}

fn read_hinged_edge(edit line: Line) -> Face {
  if line.accept("left") { return :left }
  if line.accept("right") { return :right }
  fail line.error("expected left or right")
}

fn add_hinging(edit design: Design, line: Line, name: Str, take hinging: Hinging) {
  var panel = find_panel(design, line, name)
  if panel.across != :z { fail line.error("{name} isn't a facing panel") }
  if panel.thickness <= cup_depth { fail line.error("a hinge's hole would go through {name}") }
  if panel.hinging is some(earlier) {
    fail line.error("{name} is already hinged on line {earlier.line}")
  }

  if design.joints.any(joint => joint.edge.panel == name or joint.into == name) {
    fail line.error("{name} can't be both hinged and in a joint")
  }

  panel.hinging = hinging
  design.panels[name] = panel
}

// pins left_side, divider at right
fn read_pins(edit design: Design, edit line: Line) {
  names = line.names()
  faces = line.faces()
  for name in names {
    check_drillable_upright(design, line, name, "pin", pin_depth)
    var panel = find_panel(design, line, name)
    for face in faces {
      if face.axis != :x { fail line.error("expected left or right") }
      if panel.pin_faces.has(face) { fail line.error("{name}.{face} already has pin holes") }
      panel.pin_faces.push(face)
    }

    design.panels[name] = panel
  }
}

// Checks that a panel is an upright or a divider, and is thicker than a fitting's hole is deep.
fn check_drillable_upright(design: Design, line: Line, name: Str, fitting: Str, depth: Length) {
  panel = find_panel(design, line, name)
  if panel.across != :x { fail line.error("{name} isn't an upright or a divider") }
  if panel.thickness <= depth {
    fail line.error("a {fitting}'s hole would go through {name}")
  }
}

fn declare(edit design: Design, line: Line, name: Str, take panel: Panel) {
  if name == cabinet { fail line.error("a panel can't be named {cabinet}") }
  if design.panels.get(name) is some(earlier) {
    fail line.error("{name} is already declared on line {earlier.line}")
  }

  design.panels[name] = panel
}

fn set_size(edit design: Design, line: Line, panel: Str, axis: Axis, size: Length) {
  low = PanelFace { panel, face: axis.low_face }
  relate(edit design, line, PanelFace { panel, face: axis.high_face }, low, size)
}

fn meet(edit design: Design, line: Line, face: PanelFace, other: PanelFace) {
  check_facing(design, line, face, other)
  relate(edit design, line, face, other, 0)
}

fn add_joint(edit design: Design, line: Line, edge: PanelFace, into: Str) {
  (board, receiver) = (find_panel(design, line, edge.panel), find_panel(design, line, into))
  if board.across == edge.face.axis or receiver.across != edge.face.axis {
    fail line.error("a joint goes from the edge of one panel into the broad face of another")
  }

  if board.thickness / 2 <= radius(design.drilling.diameter) {
    fail line.error("{edge.panel} is too thin for a dowel")
  }

  if receiver.thickness <= design.drilling.face_depth {
    fail line.error("a dowel's hole would go through {into}")
  }

  if design.joints.any(joint => joint.edge == edge and joint.into == into) {
    fail line.error("{edge} is already joined to {into}")
  }

  if board.hinging is not none or receiver.hinging is not none {
    hinged = if board.hinging is none { into } else { edge.panel }
    fail line.error("{hinged} can't be both hinged and in a joint")
  }

  design.joints.push(Joint { edge, into })
}

fn check_facing(design: Design, line: Line, first: PanelFace, second: PanelFace) {
  if first.panel == cabinet or second.panel == cabinet {
    fail line.error("panels lie inside the cabinet, so use flush or inset with it")
  }

  if first.panel == second.panel or first.face != second.face.opposite() {
    fail line.error("{first} and {second} don't face each other")
  }

  check_face(design, line, first)
  check_face(design, line, second)
}

fn relate(edit design: Design, line: Line, face: PanelFace, from: PanelFace, offset: Offset) {
  proved require face.face.axis == from.face.axis

  check_face(design, line, face)
  check_face(design, line, from)
  design.equations.push(Equation { line: line.number, face, formula: :offset(from, offset) })
}

fn check_face(design: Design, line: Line, face: PanelFace) {
  if face.panel == cabinet { return }
  if find_panel(design, line, face.panel).widest_bay is not none and face.face.axis == :x {
    fail line.error("{face} has no one position, since the order decides how many there are")
  }
}

fn find_panel(design: Design, line: Line, name: Str) -> Panel {
  design.panels.get(name) else fail line.error("no panel named {name} is declared above")
}
