// Chooses the grid lines for one hinge.

import ./design { Drilling, plate_pitch }
import ./dowels { Dowel }
import ./drilled { Drilled, is_clear }
import ./geometry { Length }
import ./hinge { Hinge, hinge_at, is_on }
import ./mounts { Mount }
import ./part { Part }

const furthest_from_aim = 1000

// The free place that's nearest an aim, and the lower of two that are as near.
pub fn nearest_free(
  aim: Length,
  mount: Mount,
  parts: [Part],
  drilling: Drilling,
  drilled: Drilled,
) -> Hinge? {
  require mount.leaf < parts.size and mount.upright < parts.size
  proved require drilling.pitch == plate_pitch
  claim if result is some(hinge) {
    is_place_for(aim, hinge, mount, parts, drilling) and not is_blocked(hinge, drilled)
  }

  claim every other: Hinge {
    if is_place_for(aim, other, mount, parts, drilling) and not is_blocked(other, drilled) {
      result is some(hinge) and is_no_worse(hinge, other, aim, parts)
    }
  }

  places_near(aim, mount, parts, drilling)
    .filter(hinge => not is_blocked(hinge, drilled))
    .min_by(hinge => {
      height = parts[mount.leaf].finished.y.low + hinge.cup.center.y
      ((height - aim).abs(), height)
    })
}

// A hinge for each two grid lines near an aim where one fits.
fn places_near(aim: Length, mount: Mount, parts: [Part], drilling: Drilling) -> List<Hinge> {
  require mount.leaf < parts.size and mount.upright < parts.size
  proved require drilling.pitch == plate_pitch
  claim every hinge: Hinge {
    result.has(hinge) == is_place_for(aim, hinge, mount, parts, drilling)
  }

  var places = List<Hinge>()
  var height = drilling.line_from(aim - furthest_from_aim - plate_pitch / 2) + plate_pitch / 2
  while height <= min(aim + furthest_from_aim, parts[mount.leaf].finished.y.high) {
    invariant height >= aim - furthest_from_aim and drilling.has_line_at(height - plate_pitch / 2)
    invariant every hinge: Hinge {
      places.has(hinge)
        == (is_place_for(aim, hinge, mount, parts, drilling)
          and hinge.cup.position(parts, :y) < height)
    }

    if hinge_at(height, mount, parts) is some(hinge) { places.push(hinge) }
    height += plate_pitch
  }

  places
}

fn is_blocked(hinge: Hinge, drilled: Drilled) -> Bool {
  hinge.holes().any(hole => drilled.is_in_way_of(hole))
}

// Whether a hinge is sound, on this mount and on the grid, and close enough to an aim.
pub spec fn is_place_for(
  aim: Int,
  hinge: Hinge,
  mount: Mount,
  parts: [Part],
  drilling: Drilling,
) -> Bool {
  hinge.is_sound(parts)
    and is_on(hinge, mount)
    and drilling.has_line_at(hinge.lower_plate.position(parts, :y))
    and hinge.upper_plate.position(parts, :y)
      == hinge.lower_plate.position(parts, :y) + drilling.pitch
    and (hinge.cup.position(parts, :y) - aim).abs() <= 1000
}

// Whether a hinge's cup is nearer an aim than another's, or as near and no higher.
pub spec fn is_no_worse(hinge: Hinge, other: Hinge, aim: Int, parts: [Part]) -> Bool {
  if hinge.cup.part >= parts.size or other.cup.part >= parts.size { return false }

  (mine, theirs) = (hinge.cup.position(parts, :y), other.cup.position(parts, :y))
  (mine - aim).abs() < (theirs - aim).abs()
    or ((mine - aim).abs() == (theirs - aim).abs() and mine <= theirs)
}
