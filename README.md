# cabinet
This library is for a furniture maker who sells the same cabinet in whatever size a room needs. A designer describes the cabinet once, by saying which panels meet, what gaps the doors have and when a shelf needs a divider. The library compiles that *design* into a *plan*, and rejects it if it leaves a dimension open or its fixed distances disagree.

The plan then turns any ordered width, height and depth into a *kit*, or says why that size can't be built. A kit gives the size to cut each part, its edge strips, and its holes for dowels, hinges and shelf pins. The library is written in Stet, and a C++ design program calls it.

## Getting a cut list
You need `stet` and a C++17 compiler. Run these commands in the project's top folder. They build the library and a small caller, and try it on the sample design, which is an office storage unit.
```sh
stet build --lib c cabinet.stet -o dist/c
c++ -std=c++17 -Idist/c hosts/cpp/cut_list.cpp dist/c/libcabinet.a -pthread -o dist/cut_list
dist/cut_list designs/storage_unit.cabinet 1200.5 1100 420
```
That prints every part of a unit that's 1200.5 mm wide, 1100 mm high and 420 mm deep. The unit is wide enough to need a divider, so each shelf is in two pieces, and the entry for one of them begins like this.
```text
lower_shelf 1: cut 571.8 x 372.0 x 19.0
  strip on front: 571.8 x 2.0
  hole in left: 8.0 x 20.0 at 0.0, 9.5, 27.0
```
A cut size is a length, a width and a thickness. A hole has a diameter and a depth, and then its place on the part. If you leave out the size, the caller prints the design's solving order, in which each step finds one face from those before it.
```sh
dist/cut_list designs/storage_unit.cabinet
```

## Calling it from C++
Include hosts/cpp/cabinet.hpp. In C++, lengths are whole tenths of a millimeter, up to 100 m. This program compiles a small design, and orders it at two widths.
```cpp
#include <iostream>
#include "cabinet.hpp"

int main() {
  try {
    cabinet::Plan plan(R"(
      upright left_side, right_side 19
      shelf top 19 span 900
      flush left_side, right_side with cabinet at bottom, top, front, back
      flush left_side with cabinet at left
      flush right_side with cabinet at right
      flush top with cabinet at top, front, back
      join top.left to left_side.right
      join top.right to right_side.left
      edge top 2 at front
    )");
    for (int64_t width : {8000, 10000}) {
      cabinet::Kit kit = plan.cut({width, 7200, 4000});
      for (const cabinet_Part &part : cabinet::items(kit->parts)) {
        std::cout << cabinet::view(part.name) << " " << part.cut.length << " x " << part.cut.width << "\n";
      }
    }
  } catch (const cabinet::Rejected &rejected) {
    std::cout << rejected.what() << "\n";
  } catch (const cabinet::Refused &refused) {
    std::cout << refused.what() << "\n";
  }
}
```
Save it as dist/example.cpp once you've built the library, and then run these commands.
```sh
c++ -std=c++17 -Idist/c -Ihosts/cpp dist/example.cpp dist/c/libcabinet.a -pthread -o dist/example
dist/example
```
It lists the parts for the first order, and says why the second is refused.
```text
left_side 7200 x 4000
right_side 7200 x 4000
top 7620 x 3980
top would span 962 mm, and may only span 900 mm
```
A kit has `parts`, `dowels`, `hinges` and `pin_holes`. A part has its cut size, its strips and, for the drawings, where it lies in the cabinet. A dowel has two holes. A hinge has a cup, two plate holes, its leaf's edge and its overlay, which is how far the leaf covers the upright from the plate's face, or negative for a gap. Each hole is measured from the left, bottom, front corner of its own finished part. x runs to the right, y up and z toward the back. dist/c/cabinet.h describes every field. Several threads may share a plan.

## What's proved, and what's only tested
The compiler proves these things for every design and every size. [The proofs in detail](#the-proofs-in-detail) says exactly how far each one goes.
- A design only compiles if it determines every face, and its fixed distances can all hold together.
- The parts, strips and gaps add up exactly to the ordered size. The layout that they come from is checked on every order.
- Every joint gets at least two dowels, whose holes line up on the grid. Every leaf of a hinged door gets all its hinges, and every pin hole is on a grid line.
- No hole breaks out of its board or runs into another hole, and no hinge's arm overlaps a part.
- No two parts overlap. No shelf spans too far, relies on an upright that isn't held up, or has a seam in mid-air, and no shelf without dowels tips to the left or right. These rules are checked on every order, and the checks are proved to be right.
- The reason that an order is refused with is true. That proof stops short of a few details, such as which line or panel is blamed when no layout fits.

The proofs start from a design as it was read, so reading its text is only tested. These things are only tested too:
- Good designs compile, and a bad one is rightly called invalid or undetermined.
- An error names the right line, and each message has the right words.
- A kit lists its parts in the right order, the right strip covers the other at a corner, and a joint uses the right grid lines.
- A `hinge` line changes no part or dowel, and a `pins` line changes no part, dowel, hinge or refusal.
- The C++ code works.

A kit that keeps all of these rules can still be a poor cabinet. For example, nothing checks that a door has room to open. Read [Limits of the checks](#limits-of-the-checks) before you send one to the factory.

The rest of this page is for reference.

## Writing a design
Each line is one statement, lengths are in millimeters, and `#` starts a comment. A comment can hold any bytes except U+2028, U+2029, U+0085, a form feed or a vertical tab. An editor may show those as line breaks, so they make the design invalid at that line. Declare a panel before you name it. Relationships can come in any order, though joints get their pick of the grid in the order written. A panel's faces are `left`, `right`, `bottom`, `top`, `front` and `back`, and `cabinet` is the outside of the ordered size. Faces and gaps are those of the finished panel, with its strips on. designs/storage_unit.cabinet is a whole design.

| Statement | What it says |
|-|-|
| `upright left_side, right_side 19` | Panels of this thickness that stand like a side |
| `flat bottom 19` | One that lies flat |
| `facing back, door 16` | Ones that face the front |
| `shelf lower, upper 19 span 800` | Flat ones that may span this far between supports. An overhang counts double |
| `divider middle 19 between left_side.right and right_side.left when over 800` | As few uprights as keep each of the equal bays to this width, which may be none |
| `size plinth height 80` | A fixed `width`, `height` or `depth` |
| `flush bottom with cabinet at front, back` | These faces are level with the same ones there |
| `inset door 2 from cabinet at left, right` | They're set in from them |
| `meet lower.back, upper.back with back.front` | Faces lie in one plane, so they touch wherever they're opposite each other |
| `gap 1 between door.back and left_side.front` | Faces are this far apart |
| `join bottom.left to left_side.right` | An edge meets a broad face, and is doweled to it |
| `space lower, upper between bottom.top and top.bottom` | Panels leave equal gaps, listed from the bottom, left or front |
| `split lower, upper at middle joined` | A piece for each bay. With `joined`, its ends are doweled to the dividers |
| `split door at middle gap 2` | The same for inset doors, with a gap on each side of a divider |
| `split door over middle gap 3` | Overlaid doors, with a gap over the middle of each divider |
| `split door wider than 600 gap 3` | Each piece that's wider becomes equal leaves. Splits apply in the order written |
| `edge door 2 at left, right` | Strips of this thickness, which come off the cut size |
| `hinge door at left on left_side, middle` | Each part of these facing panels is a leaf on concealed hinges. It tries this edge first, `left` or `right`, and these uprights or dividers may carry it |
| `pins left_side, divider at right` | These uprights or dividers get rows of holes for shelf pins in their `left` face, their `right` or both |
| `drill grid 32 from 37 dowel 8 edge 20 face 12` | The grid's pitch and its first line from the cabinet's left, bottom and front, and the holes' diameter and depths. These are the defaults. A design has at most one, before its first panel |

## Hinges
A design with hinges needs the 32 mm grid. A hinged panel has to be thicker than 13 mm, and the uprights that its line names thicker than 8 mm. A panel can't be hinged twice, or be both hinged and in a joint. Lengths here are in millimeters.
- **Where a leaf hangs.** Its left edge can hang on a named upright's right face if the edge lies from that upright's left face to 5 past its right one, the upright's front is no more than 5 behind the leaf's back, and they share some height. A right edge mirrors that. The leaf takes the one that gives the greatest overlay, or the first in the kit on a tie, even if that upright is too short for its hinges. It uses its other edge if the first has none. If neither has one, the order is refused with "door 2 has nothing to hang on".
- **A hinge.** Its two plate holes, 5 across and 8 deep, are on neighboring grid lines, 37 behind the upright's front or the leaf's back, whichever is further back. Its cup, 35 across and 13 deep, is in the leaf's back, 22.5 from the edge and midway between those lines. Its arm is 60 high, centered on the cup, and reaches 30 out from the upright and 80 back from the leaf. A place is free if the holes stay in their boards and clear of other holes, and the arm overlaps no part.
- **How many.** A leaf up to 900 high gets 2, up to 1600 gets 3, up to 2000 gets 4, and a taller one 5. The outer cups aim for 100 from its ends, or a quarter of its height if that's less, and the others evenly between. The quarter and the aims are rounded down to a tenth.
- **Placing them.** Hinges come after all dowels, leaf by leaf in the kit's order, and from the lowest aim up. Each takes the nearest free place within 100 of its aim, the lower on a tie. If there's none, the order is refused with "there's no room for 3 hinges from door 1 onto left_side". Earlier hinges don't move, and no other edge or upright is tried.

Any other reason to refuse an order, except a seam, comes before these two, and then the first leaf that fails is named.

## Shelf pins
A panel with pins has to be thicker than 8 mm, and none of its faces can be named twice. Lengths here are in millimeters.
- **The rows.** On each of the panel's parts, each named face gets two rows of holes, 5 across and 8 deep. They're 37 behind the finished front and 37 ahead of the finished back. If the panel is 16 thick or less and has pins in both faces, holes opposite each other would meet, so the right face's rows are 69 from the front and back. A row has a hole on each grid line that's at least 100 from the finished bottom and top, even where another part hides it. A part that's too short gets none.
- **Their order.** A kit lists them part by part: the left face before the right, the front row before the back, and each row from the lowest up. The cut list prints them after the part's other holes.
- **Holes that are left out.** A pin hole is left out if it wouldn't have board all around it, or if the block around it would touch the block around a dowel's hole, a hinge's or an earlier pin hole. So a row can have gaps, and a shallow part can lose whole rows. A face's two rows meet if they're within 5 of each other, and rows that are 69 in meet the left face's if the part is from 101 to 111 deep.

Pin holes never cause a refusal. The extra shelves aren't in the kit, and pin holes hold up no shelf of the design.

## Limits of the checks
- **Tipping.** A shelf's part is loose if it has no dowel hole. Its middle, from left to right, has to lie strictly between the left face of the leftmost upright that it lies on and the right face of the rightmost. Only uprights that are held up themselves count. Otherwise the order is refused with "board would tip", naming the first such part in the kit, unless there's any reason other than a hinge or a seam to refuse it. Weight isn't considered, and a shelf with any dowel isn't checked for tipping, even if that dowel only hangs more weight on its free end.
- **Seams.** Each end that a split makes in a `shelf` has to be doweled to an upright, or lie on one that reaches at least to that end and crosses the middle of the shelf's depth. That upright has to be held up itself, if only by the same shelf. Otherwise the order is refused with "nothing holds up the right end of top 1", naming the first such part in the kit, and its left end before its right. Every other reason to refuse it comes first. An end only has to lie on 0.1 mm of the upright. A shelf's two outer ends may overhang, and other panels' seams aren't checked.
- **Uprights in the air.** The room is taken to hold up the leftmost and rightmost uprights. So one of those can keep a shelf to its span, balance it or carry its seam, even if it's fastened to nothing and doesn't reach the floor.
- **Parts that float.** Only shelves, and the parts that they need, have to be held up. Any other part can touch nothing, even an upright with hinges or pin holes, so a forgotten `join` can reach the factory.
- **Weak supports.** Spans are only checked from left to right, so a shelf can overhang the uprights that it's doweled to by any amount at the front or back. An upright counts as standing on a part if just 0.1 mm of it does.
- **Flat panels.** A `flat` has no limit on its span, even if dividers and their shelves stand on it. Declare it as a `shelf` to have that checked.
- **Contradictions.** A design is rejected as contradictory if its fixed distances disagree at every size from 0.1 mm to 100 m. Those are its thicknesses, its dividers' openings, and its `size`, `flush`, `inset`, `meet`, `join` and `gap` lines. The error gives one of the lines that disagree. Disagreements that involve `space`, and panels that never have room, are left to each order, so such a design can compile and have every order refused.
- **Spaced rows that have to line up.** Each `space` line shares out its own odd tenths. So two panels that should both be in the middle can be 0.1 mm apart, and a design that makes them flush can be refused at every other whole millimeter.
- **Doors that can't open.** Nothing checks that a leaf has room to swing, or that a hinge allows its overlay. A door is hinged even with no gap around it, or with its cups wholly in front of a thick side's edge.
- **Wide leaves.** A leaf's width has no limit, and doesn't add hinges. Without a `split`, a door that's 5 m wide can hang on two.
- **Arms that meet.** A hinge's arm only has to be clear of parts, so two arms can overlap, as when they face each other in a bay under 60 mm wide. Those of one leaf never do.
- **Arms that stick out.** An arm doesn't have to stay inside the ordered size, so it can reach out of a cabinet that has no back, bottom or top there.
- **Heights that lack a pin hole.** When one row leaves out a hole, as at a hinge's plate, the other rows keep theirs. So a height can have only two or three of a shelf's four holes, and the kit doesn't say which were left out.

## The proofs in detail
These hold for every design, as it was read, and for every size. The claims are on `Plan` and `Plan.cut` in cabinet.stet, and those on rejecting a design are on `solving_order`.
- **Nothing is guessed.** If a design compiles, its solving order finds every face of every panel. At each size, its relationships allow at most one layout of those faces.
- **Fixed distances agree.** A design only compiles if there's a size at which they all hold, and it's never called contradictory if there is one. So if any order of a design could be built, it isn't called contradictory.
- **Sizes add up.** A kit has all of the design's parts and no others. They come from a layout of the ordered size in which every thickness, gap and meeting of faces is exact, which is checked on every order. Every part lies inside the ordered size, and at each of the six sides some part is flush, or inset by what the design says.
- **Dividers and splits add up.** Dividers and their bays fill their opening. A split panel's pieces, and the gaps that its splits ask for, run from one of its ends to the other. It's cut at or over every divider that it passes, if it's split by that divider. An opening's bays are narrow enough, as few as possible and within 0.1 mm of each other. So are the leaves that `wider than` makes of any one piece. Leaves from different pieces can differ: at 1800 mm wide, the sample has one of 590.7 mm and four of about 298.6 mm.
- **Strips add up.** Each part has the strips that its panel asks for. A board and strips of the sizes given fill the finished part exactly.
- **Holes line up.** A dowel's two holes face each other at one point. That's on a grid line, in the middle of the board's edge, and at least a diameter from the joint's ends. At least half of every hole's depth is in its board, past any strip, and none breaks out of it. No hole touches another in the same part.
- **Every joint gets its dowels.** Wherever a joined edge lies against the panel that it's joined to, the two parts have at least two dowels. There are no dowels anywhere else. A panel that ends at or runs past a part that it's joined to is never left without dowels there.
- **Parts don't overlap, and shelves stay up.** These five rules are checked on every order, and each check is proved to refuse exactly the orders that break its rule.
  - No two parts overlap.
  - No shelf spans too far from left to right. Every point along it is within half of its allowed span of an upright that it lies on, or that its end is doweled to.
  - What holds a shelf up is held up too. The parts that the shelves need can be put up one at a time, each standing on or doweled to an earlier one, so that each shelf keeps to its span on the uprights before it.
  - No shelf without dowels tips to the left or right. It can be put up with its middle strictly between the outer faces of the uprights that are already under it.
  - No shelf has a seam in mid-air. Each end that faces another piece of the same shelf is doweled to an upright that's held up, or lies on one that reaches to that end.

  The last three assume that the room holds up the leftmost and rightmost uprights, even if they hang in the air, and any part but a shelf that's as low as the lowest upright. They're also subject to the limits above.
- **Every leaf gets its hinges.** It has as many as its height calls for, and no other part has any. Each is on the edge and upright that the rules above choose, with their measurements and its true overlay, and its cup is midway between plate holes on neighboring grid lines. They're listed in the order placed, and each has the nearest place to its aim that the dowels and earlier hinges leave free.
- **No hinge runs into a part or another hole.** Its holes stay in their boards as a dowel's do, and touch no other hole in the same part. Its arm overlaps no part. Arms aren't checked against each other.
- **Pin holes are on the grid, and run into nothing.** Each is on a grid line, in a row of a named face, with the measurements above. It stays in its board as a dowel's hole does, and touches no other hole in the same part. They're listed in the order above.
- **A pin hole is only left out where it doesn't fit.** Every place in a row is drilled, unless it would break out of the board, or run into a dowel's hole, a hinge's or an earlier pin hole. That can leave a whole row or face with none. But no place is lost to a pin hole in the part's other face, unless the part is from 101 to 111 mm deep.
- **A refusal's reason is true.** The size is out of range, or no layout meets the relationships, or the panel or parts that it names have that fault. "No room for two dowels" is only said of parts that touch, and "doesn't touch it" only of parts that have no more than a line in common. A span that it gives is exact, counting the shelf's uprights whether or not they're held up. The proof stops short in three places:
  - If no layout meets the relationships, it doesn't say which line or panel is blamed, or whether for a mismatch, for sticking out or for having no room.
  - When there's no room for dowels or hinges, that's proved for some valid choice of the dowels before them. Another choice might have left room.
  - A shelf that's said to tip is proved to have no dowels, and to fall by itself or with another. Which of several is named is only tested. A leaf that can't be hung, or a split end that nothing holds up, is proved to be the first such, though the order of the parts is only tested.
- **This library's own code never overflows a sum or reads outside a list.** Seven assumptions, such as that a name which was checked is still there, are tested at run time, and would end the process if a bug broke them. So would running out of memory.

Two holes count as touching if the rectangular blocks around them do.

The claims share a few small definitions with the code, such as where a face is, how long a part is and which parts the room holds. A slip in one of those would change both, and is left to the tests.

## The tests
To check a change, run `stet prove --thorough` and then `stet test --thorough --scripts`.

There are two folders of tests because `stet` looks for two kinds. tests/ has those that are written in Stet, and their helpers. test/ has the scripts that `--scripts` runs against the built library, and the files that they read. A module's own tests are beside it.

| File | What it does |
|-|-|
| cabinet.tests | Cuts a carcass with strips, spaced panels, dividers and splits, and checks how refusals are worded |
| src/*.tests | Try one module each: drilled, geometry, hinge, layout, parse, part, shares, solving_order and spans |
| tests/contradictions.tests | Tells designs that are contradictory from those that only hold at some sizes, and checks the line that's named |
| tests/joints.tests | Places dowels at each rule's limits, and tells parts that don't touch from those with no room for dowels |
| tests/supports.tests | Takes shelves to the limit of their spans, on uprights that are and aren't held up |
| tests/tipping.tests | Balances loose shelves, and checks which one is named if several would fall |
| tests/seams.tests | Splits the shelves of a box and the sample, with uprights at each limit of holding their ends |
| tests/hinges.tests | Hangs the doors of the sample and of a cupboard, at each rule's limits |
| tests/pins.tests | Drills a box and the sample for shelf pins, at each rule's limits and beside other holes |
| tests/storage_unit.tests | Compares the sample design with a cut list worked out by hand, with and without its hinges |
| tests/slips.tests | Makes a designer's slips in the sample design, mixes its line endings, and gives it 1,000 comments of any bytes |
| tests/stacks.tests | Compares made-up relationships with a plain solver |
| tests/tangles.tests | Compares 2,000 made-up sets of fixed distances with a plain solver, and checks the line that's named |
| tests/workshop.tests | Compares 6,500 made-up cabinets with a plain model: every part, strip, hole and hinge, or the refusal. About half are hinged, 500 stand between neighbors, and 1,000 are cut with and without pins |
| tests/sketches.tests, tests/model.tests, tests/kits.tests | Help workshop.tests. The first makes up the cabinets, the second is the model, and the third puts a kit in the model's terms |
| tests/samples.tests | Holds the designs that the other tests share, and the helpers that order them |
| test/hosts.sh | Runs hosts/cpp/tests.cpp under a memory checker, checks printed cut lists, and cuts the largest order with and without pins |
| test/readme.sh | Runs this page's examples as they're shown, and looks for the output that it gives |

## How long it takes
The sample design takes about 10 ms at 100 m wide, and 2 to 7 s at 100 m each way. With pins on both sides of every bay, that largest order has 1.5 million pin holes, and its cut list takes about 8 s and 450 MB.

The time usually grows with the square of the number of parts. It grows with the cube if parts hold each other up in a long chain, as in a wall of pigeonholes whose dividers stop above the floor. With 20 shelves and bays of 100 mm, that wall takes under a second at 10 m wide, 9 to 50 s at 30 m, and 6 minutes or more at 100 m.
