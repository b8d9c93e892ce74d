# Notes

## Open questions
None.

## Rules that must always hold
1. Panels, edge strips and gaps add up exactly to the size that I ordered, to the tenth of a millimeter.
2. A design that leaves a dimension open is rejected. The library never guesses one.
3. A design compiles only if its fixed distances can all hold together, and is never called contradictory if they can.
4. I never get parts that would overlap.
5. Every joint gets its dowels. Their holes line up on both parts, and lie on the drilling grid.
6. Every leaf gets all its hinges, each cup lined up with its plate.
7. Every pin hole is on a grid line, so that a shelf on pins lies level.
8. No hole breaks out of its part or runs into another hole, and at least half of its depth is in the board. No hinge runs into a part.
9. Hinges never change a part or a dowel, and pin holes never change a part, a dowel or a hinge.
10. I never get a shelf that spans more than it's allowed to.
11. I never get a loose shelf that would tip off its uprights.
12. I never get a shelf with a split end that nothing holds up.
13. An order is only refused for a reason that it names.

## Other rules that a user would notice
Designs:
- A design's lines can end in LF, CR LF or CR, in any mix.
- A design is rejected unless some panel other than a divider is flush with, or inset from, each of the cabinet's six sides.
- Relationships that could only be solved together, such as two panels that are each spaced from the other, count as undetermined.
- A design is invalid if its solving order puts a face more than 100 m from the side or spaced panel that it's found from.
- A design that's undetermined is rejected as that, even if its distances also disagree about the cabinet's size or between spaced panels.
- A relationship that holds at only some sizes, such as a fixed height, compiles. Orders of other sizes are refused, naming one of the lines that disagree, which may not be the one that fixed the size.

Parts:
- A divider's height and depth only have to fit an order that has one. Its relationships always have to hold, since other panels may be placed by them.
- When a length doesn't share out evenly, the leftmost bays and leaves, and the lowest gaps, get the odd tenths. Half a tenth is rounded toward the left, bottom or front when a hole or a door's gap is centered.
- A kit has no limit on its parts. A slip such as `split door wider than 0.1` makes 100,000 at 10 m wide, which takes about 20 s.
- Front and back strips cover the ends of left and right ones, and both cover the ends of bottom and top ones.

Joints:
- Every joint is a row of dowels. Cams aren't drilled.
- The grid places holes along a joint, and never moves a shelf.
- A joint uses the first and last free grid lines, and at least every eighth free one between. Its ends are those of the boards, not counting strips.
- Two parts that touch in a joint are refused if they have fewer than two free grid lines of their own. So an order is refused if a top's pieces meet over a divider that's joined to it.
- A hole's depth counts any strip that it goes through. If the strip would take up more than half of it, the order is refused as having no room for two dowels.
- Earlier dowels don't move for a later joint. So with a deep and a shallow shelf on the two sides of an upright, an order can be refused unless the shallow one's joint is written first.
- If a joint's parts should touch and don't, the order is refused with "upper_shelf 2 is joined to divider, but doesn't touch it". A panel that's split `joined` has to touch both sides of each divider that it runs past, and needs no dowels in one that it doesn't come to.

Shelves:
- A shelf only lies on an upright that crosses the middle of its depth.
- A shelf only holds others up if it keeps to its span without their help, and a loose one has to balance without it too. So an upright that hangs from a shelf doesn't balance it, even by way of other parts.
- A loose shelf isn't named for tipping if it would only fall with another one. If several only balance each other, the first that would fall is named.

Hinges and pins:
- `split … joined` counts as a joint even if an order has no divider, so a hinged panel can't have it.
- A hinge line may name an upright twice, or one that no leaf comes to. Their order in the line doesn't matter.
- A hinge is measured from finished faces, strips included. So are a leaf's height, and the parts that an arm has to clear.
- A place's distance from its aim is that of the cup's middle.
- Aims are spread over the whole leaf, even if its upright is shorter. Such an order is refused unless each hinge finds a place on that upright.
- A pin hole is drilled even where a hinge's arm hides it.
