// Checks the sample design against a cut list that's worked out the way a joiner would, by hand.

import cabinet { Kit, Order, Pair, Plan, Refusal }
import ./samples { answer, cut, sample }

type Width = Int where 1_000 <= it <= 60_000
type Height = Int where 3_000 <= it <= 25_000
type Depth = Int where 2_500 <= it <= 9_000

// Deals out a length a tenth at a time, starting from the left.
fn deal(length: Int, count: Int) -> List<Int> {
  var shares = List.filled(count, 0)
  for tenth in 0..length { shares[tenth % count] += 1 }
  shares
}

fn bays_for(width: Int) -> List<Int> {
  var count = 1
  while width - 190 * (count + 1) > 8_000 * count { count += 1 }
  deal(width - 190 * (count + 1), count)
}

// A door reaches 17.5 mm over a side, and 8 mm over a divider.
fn doors_for(bays: [Int]) -> List<Int> {
  var doors = List<Int>()
  for at, bay in bays {
    front = bay + (if at == 0 { 175 } else { 80 }) + (if at == bays.size - 1 { 175 } else { 80 })
    doors.append(if front <= 6_000 { [front] } else { deal(front - 30, 2) })
  }

  doors
}

// Each part's panel, length and width.
fn cut_list_for(width: Int, height: Int, depth: Int) -> List<(Text, Int, Int)> {
  bays = bays_for(width)
  var list: List<(Text, Int, Int)> = [
    ("left_side", height - 8, depth - 220),
    ("right_side", height - 8, depth - 220),
    ("bottom", width - 380, depth - 220),
    ("top", width - 380, depth - 220),
    ("back", height - 380, width - 380),
  ]

  for _ in 1..bays.size { list.push(("divider", height - 380, depth - 380)) }
  for bay in bays { list.push(("lower_shelf", bay, depth - 480)) }
  for bay in bays { list.push(("upper_shelf", bay, depth - 480)) }
  for door in doors_for(bays) { list.push(("door", height - 70, door - 40)) }
  list
}

// Every two parts that the design joins, as the part whose edge is drilled and then the other.
fn joints_for(bay_count: Int) -> Set<(Text, Text)> {
  var uprights: List<Text> = ["left_side"], joints = Set<(Text, Text)>()
  for at in 1..bay_count {
    divider = if bay_count == 2 { "divider" } else { "divider {at}" }
    uprights.push(divider)
    for end in ["bottom", "top"] { joints.add((divider, end)) }
  }

  uprights.push("right_side")
  for side in ["left_side", "right_side"] {
    for panel in ["bottom", "top", "back"] { joints.add((panel, side)) }
  }

  for shelf in ["lower_shelf", "upper_shelf"] {
    for at in 0..bay_count {
      piece = if bay_count == 1 { "{shelf}" } else { "{shelf} {at + 1}" }
      for upright in uprights[at..at + 2] { joints.add((piece, upright)) }
    }
  }

  joints
}

fn dowels_by_joint(kit: Kit) -> Map<(Text, Text), Int> {
  var counts = Map<(Text, Text), Int>()
  for dowel in kit.dowels {
    counts.increment((kit.parts[dowel.in_edge.part].name, kit.parts[dowel.in_face.part].name))
  }

  counts
}

fn without_hinges(design: Str) -> Text { design.replace("\nhinge ", "\n# hinge ") }

fn check_order(width: Int, height: Int, depth: Int) {
  order = Order { width, height, depth }
  kit = Plan.compile(without_hinges(sample())).cut(order)
  expect kit.parts.map(part => (part.panel, Int(part.cut.length), Int(part.cut.width)))
    == cut_list_for(width, height, depth)

  counts = dowels_by_joint(kit)
  expect Set.of(counts.keys()) == joints_for(bays_for(width).size)
  expect counts.values().all(count => count >= 2)

  hinged = Plan.compile(sample()).cut(order) catch Refusal(refusal) {
    // From 352 mm up, the shelves are far enough apart for an arm wherever the grid's lines fall.
    expect refusal is :no_room_for_hinges(_) and height < 3_520
    return
  }

  per_door = 2 + [9_030, 16_030, 20_030].count(limit => height > limit)
  expect hinged.hinges.size == per_door * doors_for(bays_for(width)).size
  expect Kit { ..hinged, hinges: [] } == kit
}

test "any ordinary size has the right parts and every joint, which hinges leave alone" (
  width: Width,
  height: Height,
  depth: Depth,
) {
  check_order(width, height, depth)
}

test "the widths on both sides of another divider or another door are built" {
  check_order(each(6_030, 8_380, 12_060, 16_570, 24_760) + each(-1..=2), 11_000, 4_200)
}

test "any size at all is either built or refused" (width: u16, height: u16, depth: u16) {
  design = sample()
  plan = Plan.compile(each(design, without_hinges(design)))
  kit = plan.cut(Order { width, height, depth }) catch _ { return }
  expect kit.parts.size == cut_list_for(width, height, depth).size
}

test "shelves that are kept away from the divider that they're joined to are refused" {
  split = "split lower_shelf, upper_shelf at divider"
  design = sample().replace("span 800", "span 1600").replace(split, "{split} gap 1\n{split}")
  order = Order { width: 12_000, height: 11_000, depth: 4_200 }
  expect Plan.compile(design).cut(order) fails :not_touching(Pair {
    first: "lower_shelf 2",
    second: "divider",
  })
}

test "dividers that stop short of the bottom don't hold up the top that they hang from" {
  design = sample()
    .replace("join divider.bottom to bottom.top", "gap 200 between divider.bottom and bottom.top")
  order = Order { width: 50_000, height: 11_000, depth: 4_200 }
  expect Plan.compile(design).cut(order) fails :unsupported("divider 1")

  // A top that needs no help can carry them, and so can the back.
  (carried, width) = each((design, 9_380), ("{design}\njoin divider.back to back.front", 50_000))
  expect Plan.compile(without_hinges(carried)).cut(Order { ..order, width }) succeeds

  // They don't reach down to a door's lowest hinge, though.
  expect Plan.compile(carried).cut(Order { ..order, width }) fails :no_room_for_hinges(_)
}

test "a bottom that's off the floor can span any width, unless it's declared as a shelf" {
  raised = sample()
    .replace("flush bottom with cabinet at bottom", "inset bottom 80 from cabinet at bottom")
  kit = cut(raised, 60_000, 11_000, 4_200)
  expect kit.parts.size == 44 and kit.dowels.size == 146 and kit.hinges.size == 48
  expect answer(raised.replace("flat bottom 19", "shelf bottom 19 span 900"), 60_000, 11_000, 4_200)
    == "bottom would span 5962 mm, and may only span 900 mm"
}
