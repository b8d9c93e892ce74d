// A dowel that goes through a strip still has to hold the board behind it.

import ./samples { answer, box }

test "at least half of a hole has to lie past the strip" {
  (face, side) = each(("left", "l"), ("right", "r"))
  expect answer("{box}\nedge top 10 at {face}") == "3 parts, 6 dowels"
  expect answer("{box}\nedge top {each("10.1", "19.9", "20")} at {face}")
    == "there's no room for two dowels from top into {side}"
}

test "half of an odd depth isn't rounded down" {
  deeper = "drill grid 32 from 37 dowel 8 edge 20.1 face 12\n{box}"
  expect answer("{deeper}\nedge top 10 at left") == "3 parts, 6 dowels"
  expect answer("{deeper}\nedge top 10.1 at left")
    == "there's no room for two dowels from top into l"
}
