// Hangs the leaves, once all of the dowels have their places.

import ./aims { aim_at, aims_of, hinges_needed }
import ./design { Design, plate_pitch }
import ./dowels { Dowel }
import ./drilled { Drilled, is_clear }
import ./hinge { Hinge }
import ./mounts { Mount, has_nothing_to_hang_on, mount_of }
import ./order { CrampedLeaf, Refusal }
import ./part { Part }
import ./places { is_no_worse, is_place_for, nearest_free }

pub fn hang(design: Design, parts: [Part], dowels: [Dowel]) -> List<Hinge> fails Refusal {
  claim if succeeds { are_all_there(result, design, parts) }
  claim if succeeds { are_placed_in_turn(result, design, parts, dowels) }
  claim if fails refusal { names_unhung_leaf(refusal, design, parts, dowels) }

  // A design without hinges doesn't pay for sorting its holes by part.
  if design.panels.all((_, panel) => panel.hinging is none) { return [] }
  if design.drilling.pitch != plate_pitch { panic("parse only allows hinges on their own grid") }

  var hinges = List<Hinge>(), drilled = Drilled(dowels)
  for at, leaf in parts {
    // The leaves before this part have all their hinges, and the rest have none yet.
    invariant are_there_before(hinges, at, design, parts)
    invariant every hinge in hinges { hinge.cup.part < at }

    hinging = design.panels.get(leaf.panel)?.hinging else continue
    mount = mount_of(at, hinging, parts) else fail :nothing_to_hang_on(leaf.name)

    hang_leaf(edit hinges, edit drilled, mount, design, parts, dowels)
  }

  hinges
}

fn hang_leaf(
  edit hinges: List<Hinge>,
  edit drilled: Drilled,
  mount: Mount,
  design: Design,
  parts: [Part],
  dowels: [Dowel],
) fails Refusal {
  require mount.leaf < parts.size and mount.upright < parts.size
  proved require design.drilling.pitch == plate_pitch and is_chosen(mount, design, parts)
  proved require drilled.has_holes_of(dowels, hinges)
  proved require are_placed_in_turn(hinges, design, parts, dowels)
  proved require are_there_before(hinges, mount.leaf, design, parts)
  proved require every hinge in hinges { hinge.cup.part < mount.leaf }
  claim drilled.has_holes_of(dowels, hinges) and are_placed_in_turn(hinges, design, parts, dowels)
  claim every hinge in hinges { hinge.cup.part <= mount.leaf }
  claim if succeeds { are_there_before(hinges, mount.leaf + 1, design, parts) }
  claim if fails refusal { names_unhung_leaf(refusal, design, parts, dowels) }

  (leaf, upright) = (parts[mount.leaf], parts[mount.upright])
  aims = aims_of(leaf.finished.y)
  for step, aim in aims {
    invariant count_on(mount.leaf, hinges) == step
    invariant are_there_before(hinges, mount.leaf, design, parts)
    invariant drilled.has_holes_of(dowels, hinges)
    invariant every hinge in hinges { hinge.cup.part <= mount.leaf }

    hinge = nearest_free(aim, mount, parts, design.drilling, drilled) else {
      cramped = CrampedLeaf { leaf: leaf.name, upright: upright.name, hinges: aims.size }
      prove is_stuck_at(mount.leaf, :no_room_for_hinges(cramped), hinges, design, parts, dowels)
      fail :no_room_for_hinges(cramped)
    }

    prove is_free(hinge, mount, hinges, design, parts, dowels)
    prove comes_next(hinge, hinges, design, parts, dowels)
    drilled.add_hinge(hinge)
    hinges.push(hinge)
  }
}

// Whether each leaf has the hinges that it needs, and no other part has any.
pub spec fn are_all_there(hinges: [Hinge], design: Design, parts: [Part]) -> Bool {
  are_there_before(hinges, parts.size, design, parts)
}

// The same, of just the first `count` parts.
spec fn are_there_before(hinges: [Hinge], count: Int, design: Design, parts: [Part]) -> Bool {
  every at, part in parts {
    is_leaf = design.panels.get(part.panel)?.hinging is not none
    at >= count or count_on(at, hinges) == if is_leaf { hinges_needed(part.finished.y) } else { 0 }
  }
}

spec fn count_on(leaf: Int, hinges: [Hinge]) -> Int {
  hinges.count(hinge => hinge.cup.part == leaf)
}

pub spec fn are_placed_in_turn(
  hinges: [Hinge],
  design: Design,
  parts: [Part],
  dowels: [Dowel],
) -> Bool {
  every at, hinge in hinges { comes_next(hinge, hinges[..at], design, parts, dowels) }
}

// Whether a hinge keeps to the kit's order, and has the best place that the earlier ones leave
// free.
spec fn comes_next(
  hinge: Hinge,
  earlier: [Hinge],
  design: Design,
  parts: [Part],
  dowels: [Dowel],
) -> Bool {
  opaque

  (every other in earlier { other.cup.part <= hinge.cup.part }) and any mount: Mount {
    is_chosen(mount, design, parts)
      and is_free(hinge, mount, earlier, design, parts, dowels)
      and every other: Hinge {
        if is_free(other, mount, earlier, design, parts, dowels) {
          is_no_worse(hinge, other, next_aim(mount.leaf, earlier, parts), parts)
        }
      }
  }
}

spec fn is_chosen(mount: Mount, design: Design, parts: [Part]) -> Bool {
  mount.leaf < parts.size
    and design.panels.get(parts[mount.leaf].panel)?.hinging is some(hinging)
    and mount.is_first_choice(hinging, parts)
}

// Whether this is a free place for a leaf's next hinge.
spec fn is_free(
  hinge: Hinge,
  mount: Mount,
  earlier: [Hinge],
  design: Design,
  parts: [Part],
  dowels: [Dowel],
) -> Bool {
  mount.leaf < parts.size
    and is_place_for(next_aim(mount.leaf, earlier, parts), hinge, mount, parts, design.drilling)
    and is_clear(hinge.cup, dowels, earlier)
    and is_clear(hinge.lower_plate, dowels, earlier)
    and is_clear(hinge.upper_plate, dowels, earlier)
}

spec fn next_aim(leaf: Size, earlier: [Hinge], parts: [Part]) -> Int {
  require leaf < parts.size

  aim_at(count_on(leaf, earlier), parts[leaf].finished.y)
}

// Whether a refusal names a leaf that can't be hung, once those before it have all their hinges.
pub spec fn names_unhung_leaf(
  refusal: Refusal,
  design: Design,
  parts: [Part],
  dowels: [Dowel],
) -> Bool {
  any leaf: Size, hinges: List<Hinge> {
    is_stuck_at(leaf, refusal, hinges, design, parts, dowels)
      and are_placed_in_turn(hinges, design, parts, dowels)
      and are_there_before(hinges, leaf, design, parts)
      and every hinge in hinges { hinge.cup.part <= leaf }
  }
}

spec fn is_stuck_at(
  leaf: Size,
  refusal: Refusal,
  hinges: [Hinge],
  design: Design,
  parts: [Part],
  dowels: [Dowel],
) -> Bool {
  part = parts.get(leaf) else return false
  hinging = design.panels.get(part.panel)?.hinging else return false
  match refusal {
    :nothing_to_hang_on(name) => name == part.name and has_nothing_to_hang_on(part, hinging, parts)
    :no_room_for_hinges(cramped) => any mount: Mount {
      mount.leaf == leaf
        and is_chosen(mount, design, parts)
        and cramped.leaf == part.name
        and cramped.upright == parts[mount.upright].name
        and cramped.hinges == hinges_needed(part.finished.y)
        and count_on(leaf, hinges) < cramped.hinges
        and every hinge: Hinge { not is_free(hinge, mount, hinges, design, parts, dowels) }
    }
    else => false
  }
}

// Whether every hinge is sound, and none of its holes runs into any other hole of the kit.
pub spec fn run_into_nothing(hinges: [Hinge], parts: [Part], dowels: [Dowel]) -> Bool {
  every at, hinge in hinges {
    hinge.is_sound(parts)
      and is_clear(hinge.cup, dowels, hinges[..at])
      and is_clear(hinge.lower_plate, dowels, hinges[..at])
      and is_clear(hinge.upper_plate, dowels, hinges[..at])
      and not hinge.cup.runs_into(hinge.lower_plate)
      and not hinge.cup.runs_into(hinge.upper_plate)
      and not hinge.lower_plate.runs_into(hinge.upper_plate)
  }
}
