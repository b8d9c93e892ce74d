// Hangs the leaves, once all of the dowels have their places.

import ./aims { aims_of }
import ./design { Design, plate_pitch }
import ./dowels { Dowel }
import ./drilled { Drilled }
import ./hinge { Hinge }
import ./mounts { Mount, mount_of }
import ./order { CrampedLeaf, Refusal }
import ./part { Part }
import ./places { nearest_free }

pub fn hang(design: Design, parts: [Part], dowels: [Dowel]) -> List<Hinge> fails Refusal {
  // A design without hinges doesn't pay for sorting its holes by part.
  if design.panels.all((_, panel) => panel.hinging is none) { return [] }
  if design.drilling.pitch != plate_pitch { panic("parse only allows hinges on their own grid") }

  var hinges = List<Hinge>(), drilled = Drilled(dowels)
  for at, leaf in parts {
    hinging = design.panels.get(leaf.panel)?.hinging else continue
    mount = mount_of(at, hinging, parts) else fail :nothing_to_hang_on(leaf.name)
    aims = aims_of(leaf.finished.y)
    for aim in aims {
      hinge = nearest_free(aim, mount, parts, design.drilling, drilled) else {
        upright = parts[mount.upright].name
        fail :no_room_for_hinges(CrampedLeaf { leaf: leaf.name, upright, hinges: aims.size })
      }

      for hole in hinge.holes() { drilled.add(hole) }
      hinges.push(hinge)
    }
  }

  hinges
}
