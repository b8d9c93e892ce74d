// Checks that a design's fixed distances can all hold together, at some size.

import ./design { Equation, PanelFace, cabinet }
import ./geometry { Axis, max_length }

// Whether the faces can be placed so that the cabinet has a size that can be ordered, and every
// fixed distance is exact. It doesn't ask for even spacing, or that a panel has room.
pub spec fn distances_agree(equations: [Equation]) -> Bool {
  any placement: Placement { placement.can_be_ordered() and placement.keeps_all(equations) }
}

// A position for every face, which is 0 unless it's listed.
pub spec data Placement { positions: SpecMap<PanelFace, Int> }

pub spec fn Placement.position(self, face: PanelFace) -> Int { @positions.get(face) else 0 }

spec fn Placement.can_be_ordered(self) -> Bool {
  every axis: Axis {
    low = @position(PanelFace { panel: cabinet, face: axis.low_face })
    high = @position(PanelFace { panel: cabinet, face: axis.high_face })
    0 < high - low <= max_length
  }
}

pub spec fn Placement.keeps_all(self, equations: [Equation]) -> Bool {
  every equation in equations {
    if equation.formula is :offset(from, distance) {
      @position(equation.face) == @position(from) + distance
    }
  }
}
