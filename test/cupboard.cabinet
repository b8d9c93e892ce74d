# A cupboard whose door stops half a millimeter short of the side that it hangs on.
upright l, r 19
shelf top 19 span 900
flush l, r with cabinet at bottom, top, front, back
flush l with cabinet at left
flush r with cabinet at right
flush top with cabinet at top, front, back
join top.left to l.right
join top.right to r.left
facing door 19
flush door with cabinet at bottom, front
gap 0.5 between l.right and door.left
gap 3 between door.right and r.left
gap 3 between door.top and top.bottom
hinge door at left on l, r
