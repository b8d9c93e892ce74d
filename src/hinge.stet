// One concealed hinge. Its cup and its plate are worked out from one height in the cabinet.

import ./design { cup_depth, plate_depth, plate_pitch }
import ./geometry { Block, Face, Length, Point }
import ./hole { Hole }
import ./mounts { Mount }
import ./part { Part }

pub data Hinge {
  // In the back of the leaf.
  cup: Hole,
  // In the upright that carries the leaf.
  lower_plate: Hole,
  upper_plate: Hole,
  // The edge that the leaf hangs at, which is its left or its right.
  edge: Face,
  // How far the leaf covers the upright, from the face with the plate. It's negative for a gap.
  overlay: Int,
}

pub fn Hinge.holes(self) -> [Hole; 3] { [@cup, @lower_plate, @upper_plate] }

const cup_diameter = 350
const cup_from_edge = 225
const plate_diameter = 50
const plate_setback = 370
const arm_width = 300
const arm_height = 600
const arm_depth = 800

// The hinge whose cup is at this height, unless a hole would break out or the arm overlap a part.
pub fn hinge_at(height: Length, mount: Mount, parts: [Part]) -> Hinge? {
  require mount.leaf < parts.size and mount.upright < parts.size
  claim if result is some(hinge) {
    hinge.is_sound(parts) and is_on(hinge, mount) and hinge.cup.position(parts, :y) == height
  }

  // No other hinge would be sound there.
  claim every hinge: Hinge {
    if hinge.is_sound(parts) and is_on(hinge, mount) and hinge.cup.position(parts, :y) == height {
      result == hinge
    }
  }

  if not has_room_for_arm(height, mount, parts) { return none }
  Hinge {
    cup: try cup_at(height, mount, parts),
    lower_plate: try plate_hole_at(height - plate_pitch / 2, mount, parts),
    upper_plate: try plate_hole_at(height + plate_pitch / 2, mount, parts),
    edge: mount.edge,
    overlay: -parts[mount.leaf].finished.gap_to(parts[mount.upright].finished, mount.edge),
  }
}

fn cup_at(height: Length, mount: Mount, parts: [Part]) -> Hole? {
  require mount.leaf < parts.size

  leaf = parts[mount.leaf].finished
  x = if mount.edge == :left { leaf.x.low + cup_from_edge } else { leaf.x.high - cup_from_edge }
  opening = Point { x: try Length.of(x), y: height, z: leaf.z.high }
  Hole.at(opening, parts, mount.leaf, :back, cup_diameter, cup_depth)
}

fn plate_hole_at(height: Int, mount: Mount, parts: [Part]) -> Hole? {
  require mount.leaf < parts.size and mount.upright < parts.size

  (upright, face) = (parts[mount.upright].finished, mount.edge.opposite())
  opening = Point {
    x: upright.position_of(face),
    y: try Length.of(height),
    z: try Length.of(max(upright.z.low, parts[mount.leaf].finished.z.high) + plate_setback),
  }

  Hole.at(opening, parts, mount.upright, face, plate_diameter, plate_depth)
}

// An arm can reach out of the cabinet, so it isn't a `Block`.
fn has_room_for_arm(height: Length, mount: Mount, parts: [Part]) -> Bool {
  require mount.leaf < parts.size and mount.upright < parts.size

  upright = parts[mount.upright].finished
  left = if mount.edge == :left { upright.x.high } else { upright.x.low - arm_width }
  (bottom, front) = (height - arm_height / 2, parts[mount.leaf].finished.z.high)
  not parts.any(part => {
    block = part.finished
    block.x.low - arm_width < left < block.x.high
      and block.y.low - arm_height < bottom < block.y.high
      and block.z.low - arm_depth < front < block.z.high
  })
}

pub spec fn is_on(hinge: Hinge, mount: Mount) -> Bool {
  hinge.cup.part == mount.leaf
    and hinge.edge == mount.edge
    and hinge.lower_plate.part == mount.upright
}

// Whether the three holes suit the hardware and stay in their boards, and the arm overlaps no part.
// This gives the measurements again, so that a slip in a constant above can't change the claims.
pub spec fn Hinge.is_sound(self, parts: [Part]) -> Bool {
  if not (@has_plate_hole(@lower_plate, -160, parts)
      and @has_plate_hole(@upper_plate, 160, parts)) {
    return false
  }

  (leaf, wall) = (parts[@cup.part].finished, @lower_plate.position(parts, :x))
  @cup.is_sound(parts)
    and @cup.face == :back
    and @cup.diameter == 350
    and @cup.depth == 130
    and (every part in parts { @arm_clears(part.finished, parts) })
    and match @edge {
      :left => @cup.position(parts, :x) == leaf.x.low + 225 and @overlay == wall - leaf.x.low
      :right => @cup.position(parts, :x) == leaf.x.high - 225 and @overlay == leaf.x.high - wall
      else => false
    }
}

// Whether a hole is right for the plate, and is `rise` above the cup.
spec fn Hinge.has_plate_hole(self, hole: Hole, rise: Int, parts: [Part]) -> Bool {
  hole.is_sound(parts)
    and @cup.part < parts.size
    and hole.part == @lower_plate.part
    and hole.face == @edge.opposite()
    and hole.diameter == 50
    and hole.depth == 80
    and hole.position(parts, :y) == @cup.position(parts, :y) + rise
    and hole.position(parts, :z)
      == max(parts[hole.part].finished.z.low, parts[@cup.part].finished.z.high) + 370
}

// Whether a block is wholly beside, above, below, in front of or behind the arm.
spec fn Hinge.arm_clears(self, block: Block, parts: [Part]) -> Bool {
  require @cup.part < parts.size and @lower_plate.part < parts.size

  (wall, height) = (@lower_plate.position(parts, :x), @cup.position(parts, :y))
  (tip, back) =
    (if @edge == :left { wall + 300 } else { wall - 300 }, parts[@cup.part].finished.z.high)
  block.x.high <= min(wall, tip)
    or block.x.low >= max(wall, tip)
    or block.y.high <= height - 300
    or block.y.low >= height + 300
    or block.z.high <= back
    or block.z.low >= back + 800
}
