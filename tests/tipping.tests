// A shelf that has no dowel has to balance on the uprights that it lies on.

import ./samples { answer, box, post }

test "a loose shelf's middle has to be over its only upright" {
  design = post.replace("at left, bottom", "at {each("left", "right")}, bottom")
  expect answer(design, width: 4000) == "board would tip"
  expect answer(design, width: 380) == "board would tip"
  expect answer(design, width: 379) == "2 parts, 0 dowels"
}

test "a loose shelf's middle has to be between the outer faces of its uprights" {
  design = """
    {post}
    upright second 19
    flush second with post at bottom, top, front, back
    gap 162 between post.right and second.left
    """

  expect answer(design, width: 3999) == "3 parts, 0 dowels"
  expect answer(design, width: 4000) == "board would tip"
}

test "a shelf that spans too far is refused for that, even if it would tip" {
  expect answer(post, width: 5000) == "board would span 962 mm, and may only span 800 mm"
}

test "only a shelf with no dowel hole is checked for tipping" {
  joined = post.replace("meet post.top with", "join post.top to")
  flat = post.replace("shelf board 19 span 800", "flat board 19")
  one_end = box.replace("join top.right to", "meet top.right with")
  expect answer(joined, width: 4000) == "2 parts, 3 dowels"
  expect answer(flat, width: 4000) == "2 parts, 0 dowels"
  expect answer(one_end, width: 4000) == "3 parts, 3 dowels"
}

test "any dowel turns off the check for tipping, even one that only adds weight" {
  lip = """
    facing lip 19
    flush lip with cabinet at right, front
    size lip width 200
    size lip height 50
    join lip.top to board.bottom
    """

  expect answer("{post}\n{lip}", width: 4000) == "3 parts, 2 dowels"
}

// A board in the box, with a post under its left end and a short fin under its right.
const perch = """
  upright post, fin 19
  shelf board 19 span 800
  flush post, fin, board with cabinet at front, back
  flush post with cabinet at bottom
  size post height 300
  inset post, board 100 from cabinet at left
  size board width 400
  meet post.top, fin.top with board.bottom
  flush fin with board at right
  size fin height 50
  """

test "an upright only balances a shelf if it's held up itself" {
  grounded = perch.replace("size fin height 50", "flush fin with cabinet at bottom")
  expect answer("{box}\n{perch}") == "board would tip"
  expect answer("{box}\n{grounded}") == "6 parts, 6 dowels"
}

// A block that stands on the perch's board, and a plate behind them that ties it to the fin.
fn clamped_perch() -> Text {
  """
    {box}
    {perch.replace("at front, back", "at front")}
    upright block 19
    facing plate 19
    flush block with fin at right, front
    meet block.bottom with board.top
    size block height 100
    flush plate with cabinet at back
    flush plate with fin at left, right, bottom
    flush plate with block at top
    join fin.back, block.back to plate.front
    meet post.back, board.back with plate.front
    """.replace("fin height 50", "fin height 100")
}

test "an upright that hangs from a shelf doesn't balance it" {
  grounded = clamped_perch().replace("fin height 100", "fin height 300")
  expect answer(clamped_perch()) == "board would tip"
  expect answer(grounded) == "8 parts, 10 dowels"
}

test "two shelves can't balance on an upright that hangs from them both" {
  twin = """
    size board depth 150
    shelf twin 19 span 800
    flush twin with board at left, right, bottom
    gap 10 between board.back and twin.front
    meet post.back, twin.back
    """

  expect answer(clamped_perch().replace("meet post.back, board.back", twin)) == "board would tip"
}

test "the first part that would tip is named" {
  pieces = """
    {post.replace("span 800", "span 900")}
    upright end 19
    flush end with cabinet at right
    divider middle 19 between post.right and end.left when over 400
    flush end, middle with post at top, front, back
    flush end with post at bottom
    split board over middle gap 3
    """

  expect answer("{pieces}\nflush middle with post at bottom") == "5 parts, 0 dowels"
  expect answer("{pieces}\nsize middle height 50") == "board 1 would tip"
  expect answer("{pieces}\nsize middle height 50", width: 12000) == "nothing holds middle 1 up"
}

test "a balanced shelf isn't blamed for the one under it" {
  stacked = """
    shelf tray 19 span 800
    {box}
    {perch}
    upright stem 19
    flush stem, tray with board at left, front, back
    meet stem.bottom with board.top
    meet stem.top with tray.bottom
    size stem height 100
    """

  expect answer("{stacked}\nsize tray width 37.9") == "board would tip"
  expect answer("{stacked}\nsize tray width 38") == "tray would tip"
}

test "a shelf isn't blamed if just one of its uprights stands on one that tips" {
  bridged = """
    {box}
    upright leg 19
    shelf tray 19 span 800
    {perch}
    upright stem 19
    flush leg, stem, tray with board at front, back
    flush stem with board at right
    meet stem.bottom with board.top
    size stem height 100
    flush leg with cabinet at bottom
    gap 100 between stem.right and leg.left
    meet leg.top, stem.top with tray.bottom
    flush tray with stem at left
    flush tray with leg at right
    """

  expect answer(bridged) == "board would tip"
  expect answer(bridged.replace("fin height 50", "fin height 300")) == "9 parts, 6 dowels"
}
