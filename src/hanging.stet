// Hangs the leaves, once all of the dowels have their places.

import ./design { Design }
import ./mounts { mount_of }
import ./order { Refusal }
import ./part { Part }

pub fn hang(design: Design, parts: [Part]) fails Refusal {
  for at, part in parts {
    hinging = design.panels.get(part.panel)?.hinging else continue
    if mount_of(at, hinging, parts) is none { fail :nothing_to_hang_on(part.name) }
  }
}
