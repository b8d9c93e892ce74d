// Has the library cut a made-up cabinet, and puts its kit in the model's terms.

import cabinet { Block, Hinge, Hole, Part, Plan }
import ./model { Bore, Fitting, Outcome, Piece }
import ./sketches { Faces, Sketch }

fn faces_of(block: Block) -> Faces {
  [block.x.low, block.x.high, block.y.low, block.y.high, block.z.low, block.z.high]
}

fn as_piece(part: Part) -> Piece {
  Piece {
    name: part.name,
    panel: part.panel,
    across: Int(part.across),
    finished: faces_of(part.finished),
    blank: faces_of(part.blank),
    cut: [part.cut.length, part.cut.width, part.cut.thickness],
    strips: part.strips.map(strip => (Int(strip.face), Int(strip.length), Int(strip.thickness))),
  }
}

fn as_bore(hole: Hole) -> Bore {
  Bore {
    piece: hole.part,
    face: Int(hole.face),
    center: [hole.center.x, hole.center.y, hole.center.z],
    diameter: hole.diameter,
    depth: hole.depth,
    box: faces_of(hole.block),
  }
}

fn as_fitting(hinge: Hinge) -> Fitting {
  holes = [as_bore(hinge.cup), as_bore(hinge.lower_plate), as_bore(hinge.upper_plate)]
  Fitting { holes, edge: Int(hinge.edge), overlay: hinge.overlay }
}

pub fn by_library(sketch: Sketch) -> Outcome {
  plan = Plan.compile(sketch.design())
  kit = plan.cut(sketch.order) catch refusal { return :refused(refusal) }
  dowels = kit.dowels.map(dowel => [as_bore(dowel.in_edge), as_bore(dowel.in_face)])
  fittings = kit.hinges.map(hinge => as_fitting(hinge))
  pin_bores = kit.pin_holes.map(hole => as_bore(hole))
  :built(kit.parts.map(part => as_piece(part)), dowels, fittings, pin_bores)
}
