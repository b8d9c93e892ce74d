// Hangs the leaves, once all of the dowels have their places.

import ./aims { aims_of }
import ./design { Design, Drilling, plate_pitch }
import ./dowels { Dowel }
import ./drilled { Drilled }
import ./geometry { Length }
import ./hinge { Hinge, hinge_at }
import ./mounts { Mount, mount_of }
import ./order { CrampedLeaf, Refusal }
import ./part { Part }

const furthest_from_aim = 1000

pub fn hang(design: Design, parts: [Part], dowels: [Dowel]) -> List<Hinge> fails Refusal {
  // A design without hinges doesn't pay for sorting its holes by part.
  if design.panels.all((_, panel) => panel.hinging is none) { return [] }
  if design.drilling.pitch != plate_pitch { panic("parse only allows hinges on their own grid") }

  var hinges = List<Hinge>(), drilled = Drilled(dowels)
  for at, leaf in parts {
    hinging = design.panels.get(leaf.panel)?.hinging else continue
    mount = mount_of(at, hinging, parts) else fail :nothing_to_hang_on(leaf.name)
    aims = aims_of(leaf.finished.y)
    for aim in aims {
      hinge = nearest_free(aim, mount, parts, design.drilling, drilled) else {
        upright = parts[mount.upright].name
        fail :no_room_for_hinges(CrampedLeaf { leaf: leaf.name, upright, hinges: aims.size })
      }

      for hole in hinge.holes() { drilled.add(hole) }
      hinges.push(hinge)
    }
  }

  hinges
}

// The free place that's nearest an aim, and the lower of two that are as near.
fn nearest_free(
  aim: Length,
  mount: Mount,
  parts: [Part],
  drilling: Drilling,
  drilled: Drilled,
) -> Hinge? {
  require mount.leaf < parts.size and mount.upright < parts.size

  places_near(aim, mount, parts, drilling)
    .filter(hinge => not hinge.holes().any(hole => drilled.is_in_way_of(hole)))
    .min_by(hinge => (parts[mount.leaf].finished.y.low + hinge.cup.center.y - aim).abs())
}

// A hinge for each two grid lines near an aim where one fits, from the lowest up.
fn places_near(aim: Length, mount: Mount, parts: [Part], drilling: Drilling) -> List<Hinge> {
  require mount.leaf < parts.size and mount.upright < parts.size

  var places = List<Hinge>()
  var height = drilling.line_from(aim - furthest_from_aim - plate_pitch / 2) + plate_pitch / 2
  while height <= min(aim + furthest_from_aim, parts[mount.leaf].finished.y.high) {
    if hinge_at(height, mount, parts) is some(hinge) { places.push(hinge) }
    height += plate_pitch
  }

  places
}
