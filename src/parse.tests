import ./design { DesignError }

const panels = "upright side 19\nfacing door 16\n"

// The equations that a statement adds, on line 3 of a design that has a side and a door.
fn equations_of(statement: Str) -> Text {
  design = parse(panels + statement) catch e { return "{e}" }
  design.equations.filter(equation => equation.line >= 3).map(equation => "{equation}").join("; ")
}

test "each statement becomes equations between faces" {
  expect equations_of("flat a, b 18.5") == "a.top = a.bottom + 18.5 mm; b.top = b.bottom + 18.5 mm"
  expect equations_of("size side depth 400") == "side.back = side.front + 400 mm"
  expect equations_of("flush side, door with cabinet at top")
    == "side.top = cabinet.top; door.top = cabinet.top"
  expect equations_of("inset door 2 from cabinet at left, right")
    == "door.left = cabinet.left + 2 mm; door.right = cabinet.right - 2 mm"
  expect equations_of("meet door.back with side.front") == "door.back = side.front"
}

test "a gap keeps two faces apart, whichever is named first" {
  expect equations_of("gap 1.5 between door.back and side.front")
    == "side.front = door.back + 1.5 mm"
  expect equations_of("gap 1.5 between side.front and door.back")
    == "side.front = door.back + 1.5 mm"
}

test "comments, blank lines and a Windows editor's marks are passed over" {
  design = parse("\u{feff}# A comment\r\n\r\n  flat top 19  # Another\r\n")
  expect design.panels.keys() == ["top"] and design.equations[0].line == 3
}

test "a comment ends at a carriage return" {
  expect parse("flat top 19  # A comment\rflat bottom 19\n").panels.keys() == ["top", "bottom"]
}

test equations_of {
  "edge door 2 at front"            => "line 3: door.front isn't an edge"
  "edge door 2 at top, top"         => "line 3: door.top already has a strip"
  "split door at side"              => "line 3: side isn't a divider"
  "split door by side"              => `line 3: expected "at", "over" or "wider than"`
  "split side wider than 5"         => "line 3: side is upright, so it has no width to split"
  "shelf top 19"                    => `line 3: expected "span"`
  "glue door"                       => `line 3: "glue" isn't a statement`
  "flat door 19"                    => "line 3: door is already declared on line 2"
  "flat cabinet 19"                 => "line 3: a panel can't be named cabinet"
  "flat top 0"                      => "line 3: expected a length of more than 0"
  "flat top 19.25"                  => "line 3: expected a length from 0 to 100000 mm, in steps of 0.1"
  "flat top 19 cm"                  => `line 3: expected the line to end before "cm"`
  "flat top,"                       => "line 3: expected a panel's name"
  "size side girth 4"               => "line 3: expected width, height or depth"
  "flush lid with cabinet at top"   => "line 3: no panel named lid is declared above"
  "flush door with lid at top"      => "line 3: no panel named lid is declared above"
  "flush door with side"            => `line 3: expected "at"`
  "flush door with side at rear"    => "line 3: expected left, right, bottom, top, front or back"
  "meet door with side"             => "line 3: expected one of door's faces, such as door.left"
  "meet door.back with side.back"   => "line 3: door.back and side.back don't face each other"
  "meet door.back with side.left"   => "line 3: door.back and side.left don't face each other"
  "meet door.top with door.bottom"  => "line 3: door.top and door.bottom don't face each other"
  "meet door.left with cabinet.top" => "line 3: panels lie inside the cabinet, so use flush or inset with it"
}

test "only parallel panels can be spaced, and each just once" {
  shelves = "flat low, high, a, b 19\nspace"
  expect equations_of("{shelves} a, b between high.bottom and low.top")
    .ends_with("b.bottom = after gap 2 of 3 between low.top and high.bottom")
  expect equations_of("{shelves} a, side between low.top and high.bottom")
    == "line 4: side isn't parallel to low.top"
  expect equations_of("{shelves} a, a between low.top and high.bottom")
    == "line 4: a is listed twice"
  expect equations_of("flat a, b 60000\nspace a, b between door.top and side.bottom")
    == "line 4: these panels are thicker than any cabinet"
}

test "a divider's own left and right can't be related to anything" {
  divider = "upright end 19\ndivider middle 19 between side.right and end.left when over 800"
  statement = each(
    "size middle width 19",
    "flush door with middle at right",
    "meet door.left with middle.right",
    "space middle between side.right and end.left",
  )
  expect equations_of("{divider}\n{statement}")
    .ends_with("has no one position, since the order decides how many there are")
  expect equations_of("divider middle 19 between door.back and side.front when over 800")
    == "line 3: a divider goes between a right face and a left one"
}

test "a joint makes its faces meet" {
  design = parse(panels + "flat a, b 19\njoin a.left, b.left to side.right")
  expect design.joints.map(joint => "{joint.edge} {joint.into}") == ["a.left side", "b.left side"]
  expect design.equations.last().map(equation => "{equation}") == "b.left = side.right"
}

test "a joint has to be one that dowels can make" {
  edge_to_face = "line 3: a joint goes from the edge of one panel into the broad face of another"
  expect equations_of("join door.back to side.front") == edge_to_face
  expect equations_of("join door.top to side.bottom") == edge_to_face
  expect equations_of("flat a 8.1\njoin a.left to side.right")
    == "line 4: a is too thin for a dowel"
  expect equations_of("flat a 12\njoin side.top to a.bottom")
    == "line 4: a dowel's hole would go through a"
  expect equations_of("join door.left, door.left to side.right")
    == "line 3: door.left is already joined to side"
}

test "a design can choose its own drilling, before it has any panels" {
  drill = "drill grid 25 from 9.5 dowel 6 edge 18 face 9"
  expect parse(drill).drilling
    == Drilling { pitch: 250, first_line: 95, diameter: 60, edge_depth: 180, face_depth: 90 }
  expect equations_of(drill) == "line 3: drill has to come before the first panel"
  expect parse(drill.replace("grid 25", "grid 6")) fails _
}

test "a design has only one drilling" {
  drill = "drill grid 25 from 9.5 dowel 6 edge 18 face 9"
  expect parse("{drill}\n{drill.replace("dowel 6", "dowel 8")}") fails DesignError {
    line: 2,
    message: "the drilling is already given on line 1",
    ..,
  }
}

test "only pieces that touch their dividers can be joined to them" {
  divided = "upright end 19\ndivider middle 19 between side.right and end.left when over 800"
  expect parse("{panels}{divided}\nsplit door at middle joined").joints
      .map(joint => joint.edge.face)
    == [Face.left, :right]
  expect equations_of("{divided}\nsplit door at middle gap 2 joined")
    == `line 5: expected the line to end before "joined"`
}

const hinge = "hinge door at left on side"

test "a hinge line gives each of its panels an edge and uprights, and moves no face" {
  design =
    parse("{panels}upright end 8.1\nfacing flap 13.1\nhinge door, flap at right on end, side")
  expect design.panels[each("door", "flap")].hinging
    == Hinging { line: 5, edge: :right, uprights: ["end", "side"] }
  expect equations_of(hinge) == ""
}

test "a hinge line has to name panels that can take its holes" {
  (lines, error) = each(
    ("hinge door at top on side", "line 3: expected left or right"),
    ("hinge door at left, right on side", `line 3: expected "on"`),
    ("hinge door at left on cabinet", "line 3: no panel named cabinet is declared above"),
    ("hinge side at left on side", "line 3: side isn't a facing panel"),
    ("hinge door at left on door", "line 3: door isn't an upright or a divider"),
    ("facing a 13\nhinge a at left on side", "line 4: a hinge's hole would go through a"),
    ("upright a 8\nhinge door at left on side, a", "line 4: a hinge's hole would go through a"),
  )
  expect equations_of(lines) == error
}

test "a panel is only hinged once" {
  expect equations_of("{hinge}\n{hinge}") == "line 4: door is already hinged on line 3"
  expect equations_of("hinge door, door at left on side")
    == "line 3: door is already hinged on line 3"
}

test "a hinged panel can't be in a joint, whichever comes first" {
  divided = "upright end 19\ndivider middle 19 between side.right and end.left when over 800"
  joint = each(
    "join door.left to side.right",
    "join side.front to door.back",
    "split door at middle joined",
  )
  expect equations_of(each("{divided}\n{hinge}\n{joint}", "{divided}\n{joint}\n{hinge}"))
    == "line 6: door can't be both hinged and in a joint"
}

test "hinges need the 32 mm grid" {
  drill = "drill grid {each("16", "31.9", "32.1")} from 37 dowel 8 edge 20 face 12"
  expect parse("{drill}\n{panels}{hinge}") fails DesignError {
    mistake: :invalid,
    line: 4,
    message: "hinges need a grid of 32 mm",
  }
}

test "a pins line adds its faces to each of its panels, and moves no face" {
  design = parse("{panels}upright end 8.1\npins side, end at right\npins end at left")
  expect design.panels["side"].pin_faces == [Face.right]
  expect design.panels["end"].pin_faces == [Face.right, :left]
  expect equations_of("pins side at left, right") == ""
}

test "a pins line has to name faces that can take its holes, and each just once" {
  (lines, error) = each(
    ("pins side", `line 3: expected "at"`),
    ("pins side at left, front", "line 3: expected left or right"),
    ("pins cabinet at left", "line 3: no panel named cabinet is declared above"),
    ("pins side, door at left", "line 3: door isn't an upright or a divider"),
    ("upright a 8\npins a at left", "line 4: a pin's hole would go through a"),
    ("pins side at left, left", "line 3: side.left already has pin holes"),
    ("pins side, side at left", "line 3: side.left already has pin holes"),
    ("pins side at left, right\npins side at right", "line 4: side.right already has pin holes"),
  )
  expect equations_of(lines) == error
}
