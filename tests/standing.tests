// An upright only stands on a part that's under some of its foot.

import ./samples { answer, box }

// A fin under the middle of the box's top. Its foot is level with a rail's top, and just behind it.
const fin_behind_rail = """
  flat rail 19
  flush rail with cabinet at bottom, front
  size rail depth 120
  join rail.left to l.right
  join rail.right to r.left
  upright fin 19
  space fin between l.right and r.left
  meet fin.bottom with rail.top
  join fin.top to top.bottom
  flush fin with cabinet at back
  inset fin 120 from cabinet at front
  """

test "an upright doesn't stand on a rail that's in front of it" {
  design = "{box}\n{fin_behind_rail}"
  expect answer(design, width: 15000) == "nothing holds fin up"
  expect answer(design.replace("fin 120", "fin 119.9"), width: 15000) == "5 parts, 12 dowels"
}

test "an upright doesn't stand on a rail that stops beside it" {
  design = "{box}\n{fin_behind_rail}"
    .replace("fin 120", "fin 119.9")
    .replace("join rail.right to r.left", "")
  expect answer("{design}\nsize rail width 721.5", width: 15000) == "nothing holds fin up"
  expect answer("{design}\nsize rail width 721.6", width: 15000) == "5 parts, 10 dowels"
}
