# Notes

## Open questions about the spec
- **What holds a joint together?** The spec only says that its holes line up. Here every joint is a row of dowels, from the edge of one panel into the face of another. Hinges, cams and pins for loose shelves aren't drilled.
- **Does the grid place shelves too?** Here it doesn't. Holes lie on the grid along a joint, and in the middle of the board across it, so a shelf stays exactly where the designer put it.
- **What holds a shelf up?** Here it's an upright that the shelf's end is joined to, or one that the shelf lies on. Whether that upright reaches the floor is left to the designer.
- **Is the ordered size the outside of everything?** Here it is, doors and edge strips included, so a top can't overhang it.

## Rules that must always hold
1. Panels, edge strips and gaps add up exactly to the size that I ordered, to the tenth of a millimeter.
2. A design that leaves a dimension open is rejected. The library never guesses one.
3. The holes of a joint line up on both parts, and lie on the drilling grid.
4. No hole breaks out of its part or runs into another hole.
5. I never get parts that would overlap.
6. I never get a shelf that spans more than it's allowed to.
7. An order that breaks none of these rules isn't refused.
