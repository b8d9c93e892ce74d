// Small designs that several tests add lines to.

import cabinet { Order, Plan }

// A board that lies loose on one upright, at its left end.
pub const post = """
  upright post 19
  shelf board 19 span 800
  flush board with cabinet at left, right, top, front, back
  flush post with cabinet at left, bottom, front, back
  meet post.top with board.bottom
  """

// Two sides, with a top that's joined between them.
pub const box = """
  upright l, r 19
  shelf top 19 span 900
  flush l, r with cabinet at bottom, top, front, back
  flush l with cabinet at left
  flush r with cabinet at right
  flush top with cabinet at top, front, back
  join top.left to l.right
  join top.right to r.left
  """

// The box, with a hinged door between its sides.
pub fn cupboard() -> Text {
  """
    {box}
    facing door 19
    flush door with cabinet at bottom, front
    gap 3 between l.right and door.left
    gap 3 between door.right and r.left
    gap 3 between door.top and top.bottom
    hinge door at left on l, r
    """
}

// What comes of an order, whose size is in tenths of a millimeter.
pub fn answer(design: Str, width: Int = 8000, height: Int = 7200, depth: Int = 4000) -> Text {
  plan = Plan.compile(design) catch error { return "{error.mistake}, {error}" }
  kit = plan.cut(Order { width, height, depth }) catch refusal { return "{refusal}" }
  "{kit.parts.size} parts, {kit.dowels.size} dowels"
}
