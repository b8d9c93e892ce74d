// A shelf has to keep to its span, on uprights that are held up themselves.

import cabinet { Kit, LongSpan }
import ./samples { answer, box, cut, cut_carcass, dividers }

const joined_shelf = """
  shelf shelf 19 span 800
  flush shelf with cabinet at front, back
  space shelf between bottom.top and top.bottom
  join shelf.left to l.right
  join shelf.right to r.left
  """

test "a shelf may span what it's allowed to, and no more" {
  expect cut_carcass(joined_shelf, width: 8380) succeeds
  expect cut_carcass(joined_shelf, width: 8381) fails :long_span(LongSpan {
    shelf: "shelf",
    span: 8001,
    allowed: 8000,
  })
}

test "dividers only help a shelf that's joined to them" {
  split = "{dividers}\n{joined_shelf}\nsplit shelf at divider"
  expect cut_carcass("{split} joined", width: 16570) succeeds
  expect cut_carcass(split, width: 16570) fails :long_span(LongSpan {
    shelf: "shelf 1",
    span: 16000,
    allowed: 8000,
  })
}

test "dividers that are too far apart don't save a shelf" {
  sparse = "{dividers.replace("800", "900")}\n{joined_shelf}\nsplit shelf at divider joined"
  expect cut_carcass(sparse, width: 16571) fails :long_span(LongSpan {
    shelf: "shelf 1",
    span: 8001,
    allowed: 8000,
  })
}

test "a shelf that only touches the sides has nothing to hold it" {
  touching = joined_shelf.replace("join", "meet").replace(" to ", " with ")
  expect cut_carcass(touching) fails :unsupported("shelf")
}

test "a shelf is held by dividers under its middle, and not by those on top of it" {
  under = "{joined_shelf}\n{dividers.replace("top.bottom", "shelf.bottom")}"
  on_top = "{joined_shelf}\n{dividers.replace("bottom.top", "shelf.top")}"
  at_the_back = under.replace(
    "divider with bottom at front, back",
    "divider with bottom at back\nsize divider depth 200",
  )
  expect cut_carcass(under, width: 30000) succeeds
  expect cut_carcass(on_top, width: 30000) fails :long_span(_)
  expect cut_carcass(at_the_back, width: 30000, depth: 3999) succeeds
  expect cut_carcass(at_the_back, width: 30000, depth: 4000) fails :long_span(_)
}

// A short upright under the middle of the shelf, which reaches nothing else.
const fin = """
  upright fin 19
  space fin between l.right and r.left
  flush fin with shelf at front, back
  size fin height 50
  join fin.top to shelf.bottom
  """

test "an upright that hangs from a shelf doesn't hold it up" {
  expect cut_carcass("{joined_shelf}\n{fin}", width: 8380) succeeds
  expect cut_carcass("{joined_shelf}\n{fin}", width: 8381) fails :unsupported("fin")
}

test "an upright can hang from a panel that's held up, and carry a shelf" {
  hanger = """
    upright hanger 19
    join shelf.right to hanger.left
    size shelf width 600
    flush hanger with shelf at bottom, front, back
    join hanger.top to top.bottom
    """

  hung = joined_shelf.replace("join shelf.right to r.left", hanger)
  expect cut_carcass("{hung}\njoin top.left to l.right") succeeds
  expect cut_carcass(hung) fails :unsupported("hanger")
}

// A bench whose top lies on three uprights, which start this far above the bottom of its apron.
fn bench_on(left: Int, middle: Int, right: Int, more: Str = "") -> Kit {
  design = """
    shelf top 19 span 800
    upright left, middle, right 19
    facing apron 19
    flush top with cabinet at left, right, top, back
    flush apron with cabinet at left, right, bottom, top, front
    gap 1 between apron.back and top.front
    flush left, middle, right with top at front, back
    meet left.top, middle.top, right.top with top.bottom
    inset left 50 from cabinet at left
    inset right 50 from cabinet at right
    space middle between left.right and right.left
    inset left {left} from cabinet at bottom
    inset middle {middle} from cabinet at bottom
    inset right {right} from cabinet at bottom
    {more}
    """

  cut(design, width: 15000)
}

test "the room holds up the outermost uprights and the lowest ones, even off the floor" {
  expect bench_on(100, 100, 100) succeeds
  expect bench_on(200, 100, 300) succeeds
  expect bench_on(100, 101, 300) fails :unsupported("middle")
}

test "the room doesn't hold up a flat panel just because it reaches a side" {
  tray = """
    flat tray 19
    flush tray with top at right, front, back
    flush tray with middle at left
    join middle.bottom to tray.top
    """

  expect bench_on(100, 119, 300, tray) succeeds
  expect bench_on(100, 120, 300, tray) fails :unsupported("middle")
}

test "a cap on a shelf's free end doesn't hold it up" {
  capped = joined_shelf.replace(
    "join shelf.right to r.left",
    """
      upright cap 19
      join shelf.right to cap.left
      flush cap with shelf at bottom, front, back
      size cap height 60
      """,
  )
  expect cut_carcass("{capped}\nsize shelf width 400") succeeds
  expect cut_carcass("{capped}\nsize shelf width 400.1") fails :unsupported("cap")
}

// A fin under the middle of the box's top. Its foot is level with a rail's top, and just behind it.
const fin_behind_rail = """
  flat rail 19
  flush rail with cabinet at bottom, front
  size rail depth 120
  join rail.left to l.right
  join rail.right to r.left
  upright fin 19
  space fin between l.right and r.left
  meet fin.bottom with rail.top
  join fin.top to top.bottom
  flush fin with cabinet at back
  inset fin 120 from cabinet at front
  """

test "an upright doesn't stand on a rail that's in front of it" {
  design = "{box}\n{fin_behind_rail}"
  expect answer(design, width: 15000) == "nothing holds fin up"
  expect answer(design.replace("fin 120", "fin 119.9"), width: 15000) == "5 parts, 12 dowels"
}

test "an upright doesn't stand on a rail that stops beside it" {
  design = "{box}\n{fin_behind_rail}"
    .replace("fin 120", "fin 119.9")
    .replace("join rail.right to r.left", "")
  expect answer("{design}\nsize rail width 721.5", width: 15000) == "nothing holds fin up"
  expect answer("{design}\nsize rail width 721.6", width: 15000) == "5 parts, 10 dowels"
}
