import random
import /tests/samples { box }
import ./parse { parse }

fn verdict(text: Str) -> Text {
  steps = solving_order(parse(text)) catch e { return "{e.mistake}, {e}" }
  "{steps.size} steps"
}

test "each face is found from one that's already known" {
  steps = solving_order(parse(box)).filter(step => step.face.face.axis == :x)
  expect steps.map(step => "{step}") == [
    "l.left = cabinet.left",
    "r.right = cabinet.right",
    "l.right = l.left + 19 mm",
    "r.left = r.right - 19 mm",
    "top.left = l.right",
    "top.right = r.left",
  ]
}

test "relationships can be written in any order" (seed: u64) {
  var lines = copy box.lines(), rng = random.new(seed)
  rng.shuffle(edit lines[2..])
  expect verdict(lines.join("\n")) == "18 steps"
}

test "a design that lacks any one of its relationships is rejected" {
  var lines = copy box.lines()
  lines.remove(each(2..8))
  expect solving_order(parse(lines.join("\n"))) fails DesignError { mistake: :undetermined, .. }
}

test "the faces that are left open are named" {
  expect verdict(box.replace("top with cabinet at top, front", "top with cabinet at front"))
    == "undetermined, line 2: nothing determines top.bottom, top.top"
}

test "panels that only refer to each other are undetermined" {
  adrift = "flat a, b 19\nflush a, b with top at left, right, front, back\nmeet a.top with b.bottom"
  expect verdict("{box}\n{adrift}") == "undetermined, line 9: nothing determines a.bottom, a.top"
}

test "a design that ignores the ordered width is rejected" {
  expect verdict(box.replace("flush r with cabinet at right", "size top width 500"))
    == "undetermined, no panel is flush with cabinet.right or inset from it"
  expect verdict("") == "undetermined, no panel is flush with cabinet.left or inset from it"
}

test "the cabinet can be named first, but its own size doesn't place a panel" {
  right = "flush r with cabinet at right"
  expect verdict(box.replace(right, "flush cabinet with r at right")) == "18 steps"
  expect verdict(box.replace(right, "size top width 500\nsize cabinet width 600"))
    == "undetermined, no panel is flush with cabinet.right or inset from it"
}

test "a divider alone doesn't reach the ordered size, since a narrow order has none" {
  low = box
    .replace("at bottom, top, front", "at bottom, front")
    .replace("top with cabinet", "top with l")
  divided = """
    size l, r height 500
    divider middle 19 between l.right and r.left when over 800
    flush middle with cabinet at bottom, top, front, back
    """

  expect verdict("{low}\n{divided}")
    == "undetermined, only a divider is flush with cabinet.top or inset from it, and an order may have none"
  expect verdict("{box}\n{divided}") == "24 steps"
}

test "a relationship may be repeated, but not contradicted" {
  expect verdict("{box}\nflush top with r at top") == "18 steps"
  expect verdict("{box}\ninset top 0.1 from r at top")
    == "contradictory, line 9: top.top = r.top - 0.1 mm is 0.1 mm off what the other relationships give"
}

test "a relationship that holds at only some sizes is left for the order to meet" {
  expect verdict("{box}\nsize l height 720") == "18 steps"
}

test "a face that no cabinet could hold is rejected" {
  far = "upright post 19\nflush post with top at bottom, top, front, back\ngap 100000 between l.right and post.left"
  expect verdict("{box}\n{far}")
    == "invalid, line 11: post.left is further from cabinet.left than any cabinet allows"
}
