// The designs that several tests add lines to, and the ways that they order one. Sizes are in
// tenths of a millimeter.

import cabinet { Kit, Order, Plan }

const storage_unit: [u8] = embed "../designs/storage_unit.cabinet"

pub fn sample() -> Text { storage_unit.utf8_lossy() }

// A board that lies loose on one upright, at its left end.
pub const post = """
  upright post 19
  shelf board 19 span 800
  flush board with cabinet at left, right, top, front, back
  flush post with cabinet at left, bottom, front, back
  meet post.top with board.bottom
  """

// Two sides, with a top that's joined between them.
pub const box = """
  upright l, r 19
  shelf top 19 span 900
  flush l, r with cabinet at bottom, top, front, back
  flush l with cabinet at left
  flush r with cabinet at right
  flush top with cabinet at top, front, back
  join top.left to l.right
  join top.right to r.left
  """

// The box with a bottom, and with no joints and no limit on its top's span.
pub fn carcass() -> Text {
  """
    {box.replace("shelf top 19 span 900", "flat bottom, top 19")}
    flush bottom with top at left, right, front, back
    flush bottom with cabinet at bottom
    """
    .replace("join ", "meet ")
    .replace(" to ", " with ")
}

// Two more flat panels for the carcass.
pub const boards = """
  flat thin 16
  flat thick 25
  flush thin, thick with bottom at left, right, front, back
  space thin, thick between bottom.top and top.bottom
  """

// Dividers for the carcass.
pub const dividers = """
  divider divider 19 between l.right and r.left when over 800
  flush divider with bottom at front, back
  meet divider.bottom with bottom.top
  meet divider.top with top.bottom
  """

// The box, with a hinged door between its sides.
pub fn cupboard() -> Text {
  """
    {box}
    facing door 19
    flush door with cabinet at bottom, front
    gap 3 between l.right and door.left
    gap 3 between door.right and r.left
    gap 3 between door.top and top.bottom
    hinge door at left on l, r
    """
}

// The kit for an order. Unless it's given a width, the sample has one bay and one door.
pub fn cut(design: Str, width: Int = 5000, height: Int = 7200, depth: Int = 4000) -> Kit {
  Plan.compile(design).cut(Order { width, height, depth })
}

// Cuts the carcass, with some more statements.
pub fn cut_carcass(more: Str, width: Int = 8000, height: Int = 7200, depth: Int = 4000) -> Kit {
  cut("{carcass()}\n{more}", width, height, depth)
}

// What comes of an order, in words.
pub fn answer(design: Str, width: Int = 8000, height: Int = 7200, depth: Int = 4000) -> Text {
  plan = Plan.compile(design) catch error { return "{error.mistake}, {error}" }
  kit = plan.cut(Order { width, height, depth }) catch refusal { return "{refusal}" }
  "{kit.parts.size} parts, {kit.dowels.size} dowels"
}
