# An office storage unit, for any width. Lengths are in millimeters.

# The carcass. The bottom and the top go between the sides, and the back goes inside all four.
upright left_side, right_side 19
flat bottom, top 19
facing back 8
flush left_side with cabinet at left, bottom, top, back
flush right_side with cabinet at right, bottom, top, back
flush right_side, bottom, top with left_side at front, back
flush bottom with cabinet at bottom
flush top with cabinet at top
meet bottom.left with left_side.right
meet bottom.right with right_side.left
meet top.left with left_side.right
meet top.right with right_side.left
flush back with top at left, right, back
meet back.bottom with bottom.top
meet back.top with top.bottom
edge left_side, right_side, bottom, top 2 at front
edge left_side, right_side 0.4 at bottom, top

# The doors lie over the front of the carcass.
facing door 19
flush door with cabinet at front
inset door 1.5 from cabinet at left, right, bottom, top
gap 1 between door.back and left_side.front
edge door 2 at left, right, bottom, top
