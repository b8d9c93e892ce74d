// A design is rejected if its fixed distances can't all hold at any size.

import cabinet { DesignError, Plan }
import ./samples { answer, box }

// Two spaced panels, on lines 9 to 11 after the box.
const spaced = """
  upright a, b 19
  flush a, b with l at bottom, front, back
  space a, b between l.right and r.left
  """

test "fixed distances that disagree at every size are rejected, in either order" {
  (first, second) = each(
    ("size l height 720", "size r height 730"),
    ("size l depth 400", "size top depth 390"),
    ("size top width 762", "size cabinet width 800.1"),
    ("size cabinet height 720", "size cabinet height 730"),
  )
  lines = each("{first}\n{second}", "{second}\n{first}")
  expect Plan.compile("{box}\n{lines}") fails DesignError { mistake: :contradictory, line: 10, .. }
}

test "the error says how far off a line is" {
  expect answer("{box}\nsize l height 720\nsize r height 730")
    == "contradictory, line 10: r.top = r.bottom + 730 mm is 10 mm off what the other relationships give"
}

test "a line that the solving order contradicts is blamed before earlier ones that disagree" {
  expect answer("{box}\nsize l height 720\nsize r height 730\ninset top 1 from r at top")
    == "contradictory, line 11: top.top = r.top - 1 mm is 1 mm off what the other relationships give"
}

test "fixed distances that agree at one size are left to each order" {
  design = "{box}\nsize l height 720\nsize r height 720"
  expect answer(design) == "3 parts, 6 dowels"
  expect answer(design, height: 7300) == "line 9 of the design doesn't hold at this size"
}

test "fixed distances have to agree at a size that can be ordered" {
  expect Plan.compile("{box}\nsize top width 99962") succeeds
  expect answer("{box}\nsize top width 99962.1")
    == "contradictory, line 9: this makes the cabinet's width 100000.1 mm, which can't be ordered"

  sheet = "flat sheet 19\nflush sheet with top at left, right, front, back, bottom"
  thin = "{box}\n{sheet}\ninset cabinet INSET from sheet at bottom"
  expect Plan.compile(thin.replace("INSET", "18.9")) succeeds
  expect Plan.compile(thin.replace("INSET", each("19", "30"))) fails DesignError {
    mistake: :contradictory,
    line: 11,
    ..,
  }
}

test "fixed distances between spaced panels have to agree with each other, but not with `space`" {
  design = "{box}\n{spaced}\nmeet a.top, b.top with top.bottom\ngap 100 between a.right and b.left"
  expect Plan.compile("{design}\ngap 110 between a.right and b.left") fails DesignError {
    mistake: :contradictory,
    line: 14,
    ..,
  }

  expect answer("{design}\ngap 100 between l.right and a.left", width: 3760) == "5 parts, 6 dowels"
  expect answer("{design}\ngap 110 between l.right and a.left", width: 3760)
    == "line 14 of the design doesn't hold at this size"
}

test "two spaced rows only line up at the widths where their odd tenths do" {
  design = """
    {box}
    upright a, b, c, m 19
    space a, b, c between l.right and r.left
    space m between l.right and r.left
    flush m with b at left
    flush a, b, c, m with cabinet at front, back
    flush a, b, c with cabinet at bottom
    size a, b, c, m height 300
    meet m.bottom with b.top
    """

  expect answer(design, width: each(8010, 8030)) == "7 parts, 6 dowels"
  expect answer(design, width: each(8000, 8020))
    == "line 12 of the design doesn't hold at this size"
}

test "a panel that never has room is left to each order" {
  ledge =
    "flat ledge 19\nflush ledge with l at bottom, front, back\ninset ledge 10 from l at left, right"
  expect answer("{box}\n{ledge}") == "there's no room for ledge"
}

test "an undetermined design isn't blamed for distances that disagree about the ordered size" {
  unreached = box.replace("flush r with cabinet at right", "size top width 500")
  heights = "size l height 720\nsize r height 730"
  expect answer("{unreached}\nsize top width 510").starts_with("contradictory")
  expect answer("{unreached}\n{heights}").starts_with("undetermined")
  expect answer("{box}\n{heights}\nflat stray 19").starts_with("undetermined")
}
