// Puts a design's equations in an order in which each finds one face from those before it.

import ./design { Design, DesignError, Equation, Offset, Panel, PanelFace, cabinet }
import ./distances {
  Anchor, Placement, anchor_of, contradiction, distances_agree, reject_any_contradiction,
}
import ./geometry { Face }

// Returns one step for each face of each panel. The equations that aren't needed for that still
// have to hold, so they're checked here if they can be, and otherwise for each order.
pub fn solving_order(design: Design) -> List<Equation> fails DesignError {
  claim if succeeds {
    is_in_order(result) and is_drawn_from(result, design.equations)
  }

  claim if succeeds {
    finds_every_face(result, design) and reaches_every_side(design)
  }

  claim if succeeds { distances_agree(design.equations) }
  claim if fails error {
    if error.mistake == :contradictory { not distances_agree(design.equations) }
  }

  steps = propagate(design.equations)

  // A design can have several mistakes, and the order of these decides which one it's told of.
  reject_undetermined(design, steps)
  anchors = anchor_or_reject_distant_faces(steps)
  blame_line_that_steps_contradict(design.equations, anchors)
  reject_unreached_sides(design)
  reject_any_contradiction(design.equations)
  steps
}

// Whether the ordered size or one of these steps says where a face is.
pub spec fn is_found(face: PanelFace, steps: [Equation]) -> Bool {
  face.panel == cabinet or any step in steps { step.face == face }
}

// Whether each step finds a new face, and reads only faces that were found before it.
pub spec fn is_in_order(steps: [Equation]) -> Bool {
  every at, step in steps {
    not is_found(step.face, steps[..at]) and match step.formula {
      :offset(from, _) => is_found(from, steps[..at])
      :spaced(row) => is_found(row.from, steps[..at]) and is_found(row.to, steps[..at])
    }
  }
}

// Whether each step says only what one of the equations does.
pub spec fn is_drawn_from(steps: [Equation], equations: [Equation]) -> Bool {
  every step in steps {
    any equation in equations { step == equation or step == equation.reversed() }
  }
}

pub spec fn finds_every_face(steps: [Equation], design: Design) -> Bool {
  every panel, _ in design.panels {
    every face: Face { is_found(PanelFace { panel, face }, steps) }
  }
}

// Works inward from the cabinet's six faces, for as long as some equation leads to a new face.
fn propagate(equations: [Equation]) -> List<Equation> {
  claim is_in_order(result) and is_drawn_from(result, equations)

  readers = equations_by_input(equations)
  var steps = List<Equation>(), found = Set<PanelFace>(), fresh = Deque<PanelFace>()
  for face in Face.all { fresh.push_back(PanelFace { panel: cabinet, face }) }

  while fresh.pop_front() is some(input) {
    invariant is_in_order(steps) and is_drawn_from(steps, equations)
    invariant every face: PanelFace { is_known(face, found) == is_found(face, steps) }

    for step in readers.get(input) else continue {
      invariant is_in_order(steps) and is_drawn_from(steps, equations)
      invariant every face: PanelFace { is_known(face, found) == is_found(face, steps) }

      if is_known(step.face, found) { continue }
      if not step.formula.inputs().all(face => is_known(face, found)) { continue }
      steps.push(step)
      found.add(step.face)
      fresh.push_back(step.face)
    }
  }

  steps
}

fn is_known(face: PanelFace, found: Set<PanelFace>) -> Bool {
  face.panel == cabinet or found.has(face)
}

// Lists each way to use an equation under the faces that it reads.
fn equations_by_input(equations: [Equation]) -> Map<PanelFace, List<Equation>> {
  claim every _, steps in result { is_drawn_from(steps, equations) }

  var readers = Map<PanelFace, List<Equation>>()
  for equation in equations {
    for step in [equation, equation.reversed()] {
      for input in step.formula.inputs() { readers.get_or_insert(input, []).push(step) }
    }
  }

  readers
}

fn reject_undetermined(design: Design, steps: [Equation]) {
  claim succeeds == finds_every_face(steps, design)

  found = Set.of(steps.map(step => step.face))
  for name, panel in design.panels {
    open = Face.all.filter(face => not is_known(PanelFace { panel: name, face }, found))
    if open.is_empty() { continue }

    message = "nothing determines {open.map(face => "{name}.{face}").join(", ")}"
    fail DesignError { mistake: :undetermined, line: panel.line, message }
  }
}

// Follows the steps to find each face's distance from its anchor, which is the cabinet's side or
// the spaced panel that it was found from. A face that's too far from it makes the design invalid.
fn anchor_or_reject_distant_faces(steps: [Equation]) -> Map<PanelFace, Anchor> {
  claim if fails error { error.mistake == :invalid }
  claim if succeeds {
    every placement: Placement {
      if placement.keeps_all(steps) { placement.keeps_anchors(result) }
    }
  }

  var anchors = Map<PanelFace, Anchor>()
  for step in steps {
    invariant every placement: Placement {
      if placement.keeps_all(steps) { placement.keeps_anchors(anchors) }
    }

    :offset(from, distance) = step.formula else continue
    anchor = anchor_of(from, anchors)
    total = Offset.of(anchor.distance + distance) else {
      message = "{step.face} is further from {anchor.face} than any cabinet allows"
      fail DesignError { mistake: :invalid, line: step.line, message }
    }

    anchors[step.face] = Anchor { ..anchor, distance: total }
  }

  anchors
}

// Two faces with the same anchor are always the same distance apart, so an equation between them
// holds at every size or at none. `reject_any_contradiction` would reject these designs too, so
// this only decides the error. The line that it finds is blamed even if earlier lines also
// disagree, and even if the design also misses a side.
fn blame_line_that_steps_contradict(equations: [Equation], anchors: Map<PanelFace, Anchor>) {
  proved require every placement: Placement {
    if placement.keeps_all(equations) { placement.keeps_anchors(anchors) }
  }

  claim if fails { not distances_agree(equations) }

  for equation in equations {
    :offset(from, distance) = equation.formula else continue
    (first, second) = (anchor_of(equation.face, anchors), anchor_of(from, anchors))
    miss = first.distance - second.distance - distance
    if first.face == second.face and miss != 0 { fail contradiction(equation, miss) }
  }
}

// If no panel follows one of the cabinet's sides, the parts wouldn't add up to the ordered size. A
// divider doesn't count, since a narrow order has none.
fn reject_unreached_sides(design: Design) {
  claim succeeds == reaches_every_side(design)

  for at, face in Face.all {
    // The search is slow without this and the step below, and can fail.
    invariant every done in Face.all[..at] { is_reached(done, design) }

    side = PanelFace { panel: cabinet, face }
    tied = design.equations.filter_map(equation => panel_tied_to(side, equation, design))

    // Those are the panels that `is_reached` asks about.
    prove tied.any(panel => panel.widest_bay is none) == is_reached(face, design)
    if tied.any(panel => panel.widest_bay is none) { continue }

    message = if tied.is_empty() {
      "no panel is flush with {side} or inset from it"
    } else {
      "only a divider is flush with {side} or inset from it, and an order may have none"
    }

    fail DesignError { mistake: :undetermined, line: none, message }
  }
}

fn panel_tied_to(side: PanelFace, equation: Equation, design: Design) -> Panel? {
  :offset(from, _) = equation.formula else return none
  if from == side { return design.panels.get(equation.face.panel) }
  if equation.face == side { design.panels.get(from.panel) } else { none }
}

// Whether each of the cabinet's sides is at a fixed distance from a panel that every order has.
pub spec fn reaches_every_side(design: Design) -> Bool {
  every face: Face { is_reached(face, design) }
}

spec fn is_reached(face: Face, design: Design) -> Bool {
  side = PanelFace { panel: cabinet, face }
  any equation in design.equations {
    equation.formula is :offset(from, _)
      and ((from == side and design.always_has(equation.face.panel))
        or (equation.face == side and design.always_has(from.panel)))
  }
}
