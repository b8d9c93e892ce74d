// One concealed hinge. Its cup and its plate are worked out from one height in the cabinet.

import ./design { cup_depth, plate_depth, plate_pitch }
import ./geometry { Face, Length, Point }
import ./hole { Hole }
import ./mounts { Mount }
import ./part { Part }

pub data Hinge {
  // In the back of the leaf.
  cup: Hole,
  // In the upright that carries the leaf.
  lower_plate: Hole,
  upper_plate: Hole,
  // The edge that the leaf hangs at, which is its left or its right.
  edge: Face,
  // How far the leaf covers the upright, from the face with the plate. It's negative for a gap.
  overlay: Int,
}

const cup_diameter = 350
const cup_from_edge = 225
const plate_diameter = 50
const plate_setback = 370
const arm_width = 300
const arm_height = 600
const arm_depth = 800

// The hinge whose cup is at this height, unless a hole would break out or the arm overlap a part.
pub fn hinge_at(height: Length, mount: Mount, parts: [Part]) -> Hinge? {
  require mount.leaf < parts.size and mount.upright < parts.size

  if not has_room_for_arm(height, mount, parts) { return none }
  Hinge {
    cup: try cup_at(height, mount, parts),
    lower_plate: try plate_hole_at(height - plate_pitch / 2, mount, parts),
    upper_plate: try plate_hole_at(height + plate_pitch / 2, mount, parts),
    edge: mount.edge,
    overlay: -parts[mount.leaf].finished.gap_to(parts[mount.upright].finished, mount.edge),
  }
}

fn cup_at(height: Length, mount: Mount, parts: [Part]) -> Hole? {
  require mount.leaf < parts.size

  leaf = parts[mount.leaf].finished
  x = if mount.edge == :left { leaf.x.low + cup_from_edge } else { leaf.x.high - cup_from_edge }
  opening = Point { x: try Length.of(x), y: height, z: leaf.z.high }
  Hole.at(opening, parts, mount.leaf, :back, cup_diameter, cup_depth)
}

fn plate_hole_at(height: Int, mount: Mount, parts: [Part]) -> Hole? {
  require mount.leaf < parts.size and mount.upright < parts.size

  (upright, face) = (parts[mount.upright].finished, mount.edge.opposite())
  opening = Point {
    x: upright.position_of(face),
    y: try Length.of(height),
    z: try Length.of(max(upright.z.low, parts[mount.leaf].finished.z.high) + plate_setback),
  }

  Hole.at(opening, parts, mount.upright, face, plate_diameter, plate_depth)
}

// An arm can reach out of the cabinet, so it isn't a `Block`.
fn has_room_for_arm(height: Length, mount: Mount, parts: [Part]) -> Bool {
  require mount.leaf < parts.size and mount.upright < parts.size

  upright = parts[mount.upright].finished
  left = if mount.edge == :left { upright.x.high } else { upright.x.low - arm_width }
  (bottom, front) = (height - arm_height / 2, parts[mount.leaf].finished.z.high)
  not parts.any(part => {
    block = part.finished
    block.x.low - arm_width < left < block.x.high
      and block.y.low - arm_height < bottom < block.y.high
      and block.z.low - arm_depth < front < block.z.high
  })
}

pub fn Hinge.holes(self) -> [Hole; 3] { [@cup, @lower_plate, @upper_plate] }
