// Where a joint's dowels go, and why a joint is refused.

import cabinet { Face, Kit, Pair }
import ./samples { answer, boards, box, cut_carcass, dividers, sample }

// Where the holes in one face of a part are, from that part's own corner.
fn holes(kit: Kit, name: Str, face: Face) -> List<(Int, Int, Int)> {
  kit.dowels
    .flat_map(dowel => [dowel.in_edge, dowel.in_face])
    .filter(each => kit.parts[each.part].name == name and each.face == face)
    .map(each => (Int(each.center.x), Int(each.center.y), Int(each.center.z)))
}

const top_joint = "join top.left to l.right"

test "a joint's holes are on the first and last grid lines that fit, in the middle of the board" {
  kit = cut_carcass(top_joint, depth: 3010)
  expect holes(kit, "top", :left) == [(0, 95, 370), (0, 95, 2930)]
  expect holes(kit, "l", :right) == [(190, 7105, 370), (190, 7105, 2930)]
  expect kit.dowels.all(dowel => dowel.in_edge.depth == 200 and dowel.in_face.depth == 120)
  expect holes(cut_carcass(top_joint, depth: 3009), "top", :left) == [(0, 95, 370), (0, 95, 2610)]
}

test "a long joint has dowels between its ends too" {
  expect holes(cut_carcass(top_joint, depth: 3330), "top", :left).map(center => center.2)
    == [370, 1650, 3250]
}

test "a joint needs room for two dowels" {
  expect cut_carcass(top_joint, depth: 770).dowels.size == 2
  expect cut_carcass(top_joint, depth: 769) fails :loose_joint(Pair { first: "top", second: "l" })
}

test "holes keep away from a strip" {
  expect holes(cut_carcass("{top_joint}\nedge top 29 at front", depth: 1500), "top", :left)[0].2
    == 370
  expect holes(cut_carcass("{top_joint}\nedge top 29.1 at front", depth: 1500), "top", :left)[0].2
    == 690
}

test "a part that's set back has its holes where the other part does" {
  rail = """
    flat rail 19
    inset rail 50.5 from cabinet at top, front, back
    flush rail with top at right
    join rail.left to l.right
    """

  kit = cut_carcass(rail, depth: 2500)
  expect holes(kit, "l", :right) == [(190, 6600, 690), (190, 6600, 1650)]
  expect holes(kit, "rail", :left) == [(0, 95, 690 - 505), (0, 95, 1650 - 505)]
}

test "shelves on both sides of a divider take different grid lines" {
  kit = cut_carcass(
    "{dividers}\n{boards}\nsplit thin at divider joined\nsplit thick at divider",
    width: 9000,
    depth: 3010,
  )
  expect holes(kit, "divider", :right).map(center => center.2) == [370, 2930]
  expect holes(kit, "divider", :left).map(center => center.2) == [690, 2610]
  expect kit.dowels.size == 4
}

test "a panel that an earlier split keeps away from a divider can't be joined to it" {
  earlier = each("at divider gap 1", "over divider gap 30", "wider than 800 gap 30")
  splits = "split thin {earlier}\nsplit thin at divider joined\nsplit thick at divider"
  expect cut_carcass("{dividers}\n{boards}\n{splits}", width: 8380) succeeds
  expect cut_carcass("{dividers}\n{boards}\n{splits}", width: 9000) fails :not_touching(Pair {
    first: "thin 2",
    second: "divider",
  })
}

test "a panel has to reach both sides of a divider that it's joined to" {
  // The gap starts 1 mm before the divider, and ends at its right face.
  shifted = """
    flat ledge 19
    flush ledge with bottom at left, front, back
    inset ledge 1 from bottom at right
    space ledge between bottom.top and top.bottom
    split ledge wider than 800 gap 20
    split ledge at divider joined
    """

  expect cut_carcass("{dividers}\n{shifted}", width: 9000) fails :not_touching(Pair {
    first: "ledge 1",
    second: "divider",
  })
}

test "a panel is only joined to the dividers that it comes to" {
  ledge = """
    flat ledge 19
    flush ledge with bottom at left, front, back
    size ledge width 700
    space ledge between bottom.top and top.bottom
    split ledge at divider joined
    """

  kit = cut_carcass("{dividers}\n{ledge}", width: 16571, depth: 3010)
  expect holes(kit, "divider 1", :left).size == 2 and holes(kit, "divider 1", :right).size == 2
  expect kit.dowels.size == 4
}

test "holes from the two ends of a short part don't meet" {
  both_ends = "{top_joint}\njoin top.right to r.left"
  expect cut_carcass(both_ends, width: 781, depth: 770).dowels.size == 4
  expect cut_carcass(both_ends, width: 780, depth: 770) fails :loose_joint(Pair {
    first: "top",
    second: "r",
  })
}

test "a hole can't go through a short part" {
  expect cut_carcass(top_joint, width: 581) succeeds
  expect cut_carcass(top_joint, width: 580) fails :loose_joint(_)
}

test "a joint between parts that don't touch is refused" {
  post = """
    upright post 19
    inset post 100 from cabinet at left, top
    inset post 50 from cabinet at front, back
    flat ledge 19
    flush ledge with cabinet at front, back
    size ledge width 50
    inset ledge 300 from cabinet at bottom
    meet ledge.right with r.left
    join post.bottom to ledge.top
    """

  expect cut_carcass(post) fails :not_touching(Pair { first: "post", second: "ledge" })
}

test "a hole can't break into a strip beside it, or go through a short part from the right" {
  expect cut_carcass("{top_joint}\nedge l 5.4 at top") succeeds
  expect cut_carcass("{top_joint}\nedge l 5.5 at top") fails :loose_joint(_)
  expect cut_carcass("join top.right to r.left", width: 580) fails :loose_joint(_)
}

// A dowel that goes through a strip still has to hold the board behind it.
test "at least half of a hole has to lie past the strip" {
  (face, side) = each(("left", "l"), ("right", "r"))
  expect answer("{box}\nedge top 10 at {face}") == "3 parts, 6 dowels"
  expect answer("{box}\nedge top {each("10.1", "19.9", "20")} at {face}")
    == "there's no room for two dowels from top into {side}"
}

test "half of an odd depth isn't rounded down" {
  deeper = "drill grid 32 from 37 dowel 8 edge 20.1 face 12\n{box}"
  expect answer("{deeper}\nedge top 10 at left") == "3 parts, 6 dowels"
  expect answer("{deeper}\nedge top 10.1 at left")
    == "there's no room for two dowels from top into l"
}

// A joint whose parts don't touch is refused for that, and not for having no room for dowels.
fn with_divider_height(height: Str) -> Text {
  design = sample().replace("join divider.top to top.bottom", "size divider height {height}")
  answer(design, 12000, 11000, 4200)
}

// The upper shelf's bottom is 701.7 mm above the divider's.
test with_divider_height {
  "400"   => "upper_shelf 2 is joined to divider, but doesn't touch it"
  "701.7" => "upper_shelf 2 is joined to divider, but doesn't touch it"
  "701.8" => "there's no room for two dowels from upper_shelf 2 into divider"
}

test "parts that touch can still have no room for dowels" {
  expect answer(box, depth: 600) == "there's no room for two dowels from top into l"
}
