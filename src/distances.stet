// Checks that a design's fixed distances can all hold together, at some size.

import ./design { DesignError, Equation, PanelFace, cabinet }
import ./geometry { Axis, Face, max_length, millimeters }

// Finds every contradictory design, and blames the first line that disagrees with those above it.
pub fn reject_any_contradiction(equations: [Equation]) fails DesignError {
  claim succeeds == distances_agree(equations)
  claim if fails error { error.mistake == :contradictory }

  var groups = Groups {}
  for at, equation in equations {
    invariant groups.keep_all(equations[..at]) and groups.can_be_ordered()
    invariant every placement: Placement {
      if placement.keeps_all(equations) { placement.keeps_anchors(groups.anchors) }
    }

    :offset(from, distance) = equation.formula else continue
    (first, second) = (anchor_of(equation.face, groups.anchors), anchor_of(from, groups.anchors))
    miss = first.distance - second.distance - distance
    if first.face != second.face {
      groups.tie(first.face, second.face, miss)
      reject_impossible_size(groups, equation.line)
    } else if miss != 0 {
      fail contradiction(equation, miss)
    }
  }

  proof groups_can_be_placed(groups, equations)
}

fn reject_impossible_size(groups: Groups, line: Int) fails DesignError {
  claim succeeds == groups.can_be_ordered()
  claim if fails error { error.mistake == :contradictory }

  for axis in Axis.all {
    size = groups.fixed_size(axis) else continue
    if 0 < size <= max_length { continue }

    message =
      "this makes the cabinet's {axis.dimension} {millimeters(size)}, which can't be ordered"
    fail DesignError { mistake: :contradictory, line, message }
  }
}

// The error for an equation whose distance is `miss` off what the others give.
pub fn contradiction(equation: Equation, miss: Int) -> DesignError {
  require miss > Int.min_value()

  message = "{equation} is {millimeters(miss.abs())} off what the other relationships give"
  DesignError { mistake: :contradictory, line: equation.line, message }
}

// A face that's at a fixed distance from `face`, whatever size is ordered.
pub data Anchor { face: PanelFace, distance: Reach }

// A chain of distances can agree and still run far beyond any cabinet.
pub type Reach = Int where -(1 << 60) <= it <= 1 << 60

pub fn anchor_of(face: PanelFace, anchors: Map<PanelFace, Anchor>) -> Anchor {
  anchors.get(face) else Anchor { face, distance: 0 }
}

// Groups of faces that are at fixed distances from each other. One face of each is the anchor of
// all the rest, which are its followers.
type Groups {
  anchors: Map<PanelFace, Anchor> = Map(),
  followers: Map<PanelFace, Set<PanelFace>> = Map(),
}
  claim every _, anchor in @anchors { not @anchors.has(anchor.face) }
  claim every leader: PanelFace, face: PanelFace {
    (@followers.get(leader) is some(faces) and faces.has(face))
      == (@anchors.get(face)?.face == leader)
  }

// Makes one group of two, with `second` at a distance from `first`. Moving the smaller one is what
// keeps a large design quick.
fn Groups.tie(edit self, first: PanelFace, second: PanelFace, distance: Int) {
  proved require first != second and not @anchors.has(first) and not @anchors.has(second)
  proved require -(1 << 62) <= distance <= 1 << 62

  if (@followers.get(first)?.size else 0) < (@followers.get(second)?.size else 0) {
    @move(first, second, -distance)
  } else {
    @move(second, first, distance)
  }
}

// Anchors `leader` and its followers to `onto`, with `leader` at a distance from it.
fn Groups.move(edit self, leader: PanelFace, onto: PanelFace, distance: Int) {
  proved require leader != onto and not @anchors.has(leader) and not @anchors.has(onto)
  proved require -(1 << 62) <= distance <= 1 << 62
  claim every face: PanelFace {
    (before, after) = (anchor_of(face, old @anchors), anchor_of(face, @anchors))
    if before.face == leader {
      after.face == onto and after.distance == before.distance + distance
    } else {
      after == before
    }
  }

  var moved = @followers.swap_remove(leader) else Set()
  moved.add(leader)
  for face in moved {
    invariant every other: PanelFace {
      if moved.has(other) and not _rest.has(other) {
        @anchors.get(other) is some(after)
          and after.face == onto
          and after.distance == anchor_of(other, old @anchors).distance + distance
      } else {
        @anchors.get(other) == (old @anchors).get(other)
      }
    }

    total = Reach.of(anchor_of(face, @anchors).distance + distance)
      else panic("it would take a trillion distances to reach that far")
    @anchors[face] = Anchor { face: onto, distance: total }
  }

  @followers.get_or_insert(onto, Set()).add_all(moved)
}

// The cabinet's length along an axis, if its two sides are in one group.
fn Groups.fixed_size(self, axis: Axis) -> Int? {
  (low, high) = (@side(axis.low_face), @side(axis.high_face))
  if low.face == high.face { high.distance - low.distance } else { none }
}

fn Groups.side(self, face: Face) -> Anchor {
  anchor_of(PanelFace { panel: cabinet, face }, @anchors)
}

// Whether the faces can be placed so that the cabinet has a size that can be ordered, and every
// fixed distance is exact. It doesn't ask for even spacing, or that a panel has room.
pub spec fn distances_agree(equations: [Equation]) -> Bool {
  any placement: Placement {
    placement.can_be_ordered() and placement.keeps_all(equations)
  }
}

// A position for every face, which is 0 unless it's listed.
pub spec data Placement { positions: SpecMap<PanelFace, Int> }

pub spec fn Placement.position(self, face: PanelFace) -> Int { @positions.get(face) else 0 }

spec fn Placement.can_be_ordered(self) -> Bool {
  every axis: Axis {
    low = @position(PanelFace { panel: cabinet, face: axis.low_face })
    high = @position(PanelFace { panel: cabinet, face: axis.high_face })
    0 < high - low <= max_length
  }
}

pub spec fn Placement.keeps_all(self, equations: [Equation]) -> Bool {
  every equation in equations {
    if equation.formula is :offset(from, distance) {
      @position(equation.face) == @position(from) + distance
    }
  }
}

pub spec fn Placement.keeps_anchors(self, anchors: Map<PanelFace, Anchor>) -> Bool {
  every face: PanelFace {
    anchor = anchor_of(face, anchors)
    @position(face) == @position(anchor.face) + anchor.distance
  }
}

spec fn Groups.can_be_ordered(self) -> Bool {
  every axis: Axis {
    if @fixed_size(axis) is some(size) { 0 < size <= max_length }
  }
}

// Whether each fixed distance is exact, and between two faces of one group.
spec fn Groups.keep_all(self, equations: [Equation]) -> Bool {
  every equation in equations {
    if equation.formula is :offset(from, distance) {
      (first, second) = (anchor_of(equation.face, @anchors), anchor_of(from, @anchors))
      first.face == second.face and first.distance == second.distance + distance
    }
  }
}

proof fn groups_can_be_placed(groups: Groups, equations: [Equation]) {
  require groups.keep_all(equations) and groups.can_be_ordered()
  claim distances_agree(equations)

  placement = groups.placement(faces_in(equations))
  prove placement.can_be_ordered()
  prove placement.keeps_all(equations)
}

spec fn Groups.placement(self, faces: [PanelFace]) -> Placement {
  claim every face in faces { result.position(face) == @position(face) }

  face = faces.last() else return Placement { positions: SpecMap() }
  Placement {
    positions: @placement(faces[..faces.size - 1]).positions.with_entry(face, @position(face)),
  }
}

// One way to place the groups. Each anchor is at 0, but if the cabinet's length along an axis isn't
// fixed, the group of its far side is moved to make it 0.1 mm.
spec fn Groups.position(self, face: PanelFace) -> Int {
  (anchor, axis) = (anchor_of(face, @anchors), face.face.axis)
  (low, high) = (@side(axis.low_face), @side(axis.high_face))
  is_free = anchor.face == high.face and high.face != low.face
  anchor.distance + if is_free { low.distance + 1 - high.distance } else { 0 }
}

// The cabinet's sides, and the faces at the ends of each fixed distance.
pub spec fn faces_in(equations: [Equation]) -> [PanelFace] {
  claim every face: Face { result.has(PanelFace { panel: cabinet, face }) }
  claim every equation in equations {
    if equation.formula is :offset(from, _) { result.has(equation.face) and result.has(from) }
  }

  last = equations.last() else return Face.all.map(face => PanelFace { panel: cabinet, face })
  before = faces_in(equations[..equations.size - 1])
  if last.formula is :offset(from, _) { before + [last.face, from] } else { before }
}
