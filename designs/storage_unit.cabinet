# An office storage unit, for any width. Lengths are in millimeters.

# The doors take up the first 20 mm, so this puts the first holes 37 mm into the carcass.
drill grid 32 from 57 dowel 8 edge 20 face 12

# The carcass. The bottom and the top go between the sides, and the back goes inside all four.
upright left_side, right_side 19
flat bottom 19
shelf top 19 span 900
facing back 16
flush left_side with cabinet at left, bottom, top, back
flush right_side with cabinet at right, bottom, top, back
flush right_side, bottom, top with left_side at front, back
flush bottom with cabinet at bottom
flush top with cabinet at top
flush back with cabinet at back
join bottom.left, top.left, back.left to left_side.right
join bottom.right, top.right, back.right to right_side.left
meet back.bottom with bottom.top
meet back.top with top.bottom
edge left_side, right_side, bottom, top 2 at front
edge left_side, right_side 0.4 at bottom, top

# Dividers keep each bay to 800 mm, and every bay has two shelves.
divider divider 19 between left_side.right and right_side.left when over 800
shelf lower_shelf, upper_shelf 19 span 800
space lower_shelf, upper_shelf between bottom.top and top.bottom
flush divider with left_side at front
inset lower_shelf, upper_shelf 10 from left_side at front
meet divider.back, lower_shelf.back, upper_shelf.back with back.front
join divider.bottom to bottom.top
join divider.top to top.bottom
join lower_shelf.left, upper_shelf.left to left_side.right
join lower_shelf.right, upper_shelf.right to right_side.left
split lower_shelf, upper_shelf at divider joined
edge divider, lower_shelf, upper_shelf 2 at front

# The doors lie over the front of the carcass. Each bay has one, or a pair if it's wide.
facing door 19
flush door with cabinet at front
inset door 1.5 from cabinet at left, right, bottom, top
gap 1 between door.back and left_side.front
split door over divider gap 3
split door wider than 600 gap 3
edge door 2 at left, right, bottom, top
hinge door at left on left_side, divider, right_side
