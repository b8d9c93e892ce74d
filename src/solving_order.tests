import random
import ./parse { parse }

// Two sides, with a top between them.
const bridge = """
  upright left_side, right_side 19
  flat top 19
  flush left_side, right_side with cabinet at bottom, top, front, back
  flush top with left_side at top, front, back
  flush left_side with cabinet at left
  flush right_side with cabinet at right
  meet top.left with left_side.right
  meet top.right with right_side.left
  """

fn verdict(text: Str) -> Text {
  steps = solving_order(parse(text)) catch e { return "{e.mistake}, {e}" }
  "{steps.size} steps"
}

test "each face is found from one that's already known" {
  steps = solving_order(parse(bridge)).filter(step => step.face.face.axis == :x)
  expect steps.map(step => "{step}") == [
    "left_side.left = cabinet.left",
    "right_side.right = cabinet.right",
    "left_side.right = left_side.left + 19 mm",
    "right_side.left = right_side.right - 19 mm",
    "top.left = left_side.right",
    "top.right = right_side.left",
  ]
}

test "relationships can be written in any order" (seed: u64) {
  var lines = copy bridge.lines(), rng = random.new(seed)
  rng.shuffle(edit lines[2..])
  expect verdict(lines.join("\n")) == "18 steps"
}

test "a design that lacks any one of its relationships is rejected" {
  var lines = copy bridge.lines()
  lines.remove(each(2..8))
  expect solving_order(parse(lines.join("\n"))) fails DesignError { mistake: :undetermined, .. }
}

test "the faces that are left open are named" {
  expect verdict(bridge.replace("at top, front, back\nflush left", "at front, back\nflush left"))
    == "undetermined, line 2: nothing determines top.bottom, top.top"
}

test "panels that only refer to each other are undetermined" {
  adrift = "flat a, b 19\nflush a, b with top at left, right, front, back\nmeet a.top with b.bottom"
  expect verdict("{bridge}\n{adrift}") == "undetermined, line 9: nothing determines a.bottom, a.top"
}

test "a design that ignores the ordered width is rejected" {
  expect verdict(bridge.replace("flush right_side with cabinet at right", "size top width 500"))
    == "undetermined, no panel is flush with cabinet.right or inset from it"
  expect verdict("") == "undetermined, no panel is flush with cabinet.left or inset from it"
}

test "the cabinet can be named first, but its own size doesn't place a panel" {
  right = "flush right_side with cabinet at right"
  expect verdict(bridge.replace(right, "flush cabinet with right_side at right")) == "18 steps"
  expect verdict(bridge.replace(right, "size top width 500\nsize cabinet width 600"))
    == "undetermined, no panel is flush with cabinet.right or inset from it"
}

test "a divider alone doesn't reach the ordered size, since a narrow order has none" {
  low = bridge.replace("at bottom, top, front", "at bottom, front")
  divided = """
    size left_side, right_side height 500
    divider middle 19 between left_side.right and right_side.left when over 800
    flush middle with cabinet at bottom, top, front, back
    """

  expect verdict("{low}\n{divided}")
    == "undetermined, only a divider is flush with cabinet.top or inset from it, and an order may have none"
  expect verdict("{bridge}\n{divided}") == "24 steps"
}

test "a relationship may be repeated, but not contradicted" {
  expect verdict("{bridge}\nflush top with right_side at top") == "18 steps"
  expect verdict("{bridge}\ninset top 0.1 from right_side at top")
    == "contradictory, line 9: top.top = right_side.top - 0.1 mm is 0.1 mm off what the other relationships give"
}

test "a relationship that holds at only some sizes is left for the order to meet" {
  expect verdict("{bridge}\nsize left_side height 720") == "18 steps"
}

test "a face that no cabinet could hold is rejected" {
  far = "upright post 19\nflush post with top at bottom, top, front, back\ngap 100000 between left_side.right and post.left"
  expect verdict("{bridge}\n{far}")
    == "invalid, line 11: post.left is further from cabinet.left than any cabinet allows"
}
