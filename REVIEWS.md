# Reviews

## 2027-01-08, at 996f4f9
**No bug found.** Lengths are in millimeters, and sizes are width x height x depth. The box is in tests/samples.tests, and the sample is designs/storage_unit.cabinet.

### What I tried
All of it went through the built library, from C++.
- **Odd text:** about 55 designs with malformed or huge numbers, NUL, other encodings, keywords as names, `cabinet` as a panel, and the same design twice.
- **Slips:** 200,000 random changes to the sample, at random sizes, of which 30,440 were built. None panicked.
- **Known answers:** the sample at 2,000 sizes, with and without pins. The printed doors and shelves add up to the width, pins change no other line, and every pin hole matches a separate calculation. I also tried pins on parts from 30 to 79.1 deep.
- **Callers:** an empty design, extreme sizes, and 12,000 cuts from one plan, eight threads at a time, each freed on another thread. The kits agreed, and memory stayed at 5 MB.
- **Large orders:** the sample at 100 m each way takes 2 s, or 3.4 s with pins. A wall of pigeonholes with 8,943 parts takes 3 s, and a stack of 200 loose shelves 0.7 s, whether they're declared from the bottom or the top.

### For the owner to decide
None of these breaks a rule as README.md and NOTES.md define it. But each is built without a warning, and could hurt a user. The worst is first.

1. **A 16 mm divider gets next to no pin holes in its right face.** The pin ticket's case 4 with `divider d 16` has 60 holes in the left faces and none in the right. At 16.1 it has 60 in each. That's a common board, and a shelf on pins then only fits the leftmost bay. Nothing in the kit says that holes were left out. This is the second open question in NOTES.md. Should the design be rejected, or the kit say so?
2. **An upright that's fastened to nothing can hold up a shelf,** if it's the leftmost or rightmost. The first five lines below are refused at 400 x 720 x 400 with "board would tip", and at 800 wide for their span. With all nine, both are built, with no dowels and the fin in the air, 651 above the floor. You settled that the room holds the outermost uprights, but here that defeats rules 6 and 8.
   ```
   upright post 19
   shelf board 19 span 800
   flush board with cabinet at left, right, top, front, back
   flush post with cabinet at left, bottom, front, back
   meet post.top with board.bottom
   upright fin 19
   flush fin with cabinet at right, front, back
   meet fin.top with board.bottom
   size fin height 50
   ```
3. **Any dowel turns off the check for tipping, even one that only adds weight.** The same first five lines with these are built at 400 x 720 x 400. The board still lies loose on its post, and now has a lip hanging from its free end.
   ```
   facing lip 19
   flush lip with cabinet at right, front
   size lip width 200
   size lip height 50
   join lip.top to board.bottom
   ```
4. **A part that no shelf needs can float.** The box with `flat f 19` and `inset f 100 from cabinet at left, right, front, back, bottom` is built, though f touches nothing. So is an upright in the air that carries a hinged door and has pin holes. A forgotten `join` can therefore reach the factory.
5. **Some supports count for more than they could carry.** With l and r only 100 deep and at the back, the box is built at 800 x 720 x 2000, and its top overhangs them by 1900. An upright also holds up a shelf while only 0.1 of its depth stands on a rail.
6. **A door may not open.** test/cupboard.cabinet with all of its gaps at 0 is built and hinged. The sample with sides 50 thick is hinged with an overlay of 48.5, so its cups lie wholly in front of the side's edge.

Hinge arms that meet or stick out are built too, as README.md says. You've settled both.

## 2027-01-08, second review, at e50b335
**No bug found.** This one looked where the first didn't. Its units, box and sample are the same.

### What I tried
All of it went through the built library and its C++ wrapper.
- **Other designs:** 3,000 made-up cabinets with two tiers of dividers, inset or overlaid doors, and random strips. Shuffling and repeating their relationships, with joints and splits kept in order, changed no answer. In the 2,659 that were built, the parts' order, cut sizes and strips match a separate calculation, and the dowels' holes line up. Hinges and pins changed no part or dowel, and taking out one relationship always left the design undetermined.
- **Which shelf tips:** 20,000 stacks of loose shelves, declared in random order. Each was built or named the right shelf, including the 8,029 in which several would tip.
- **Sweeps:** the sample at every 0.5 of width to 6000, and every 0.1 of height to 3000 and of depth to 900, changing one at a time from 1600 x 1100 x 420. None is refused from 68 wide, 322.6 high and 177 deep.
- **The host:** the library inside a shared object, before and after `main`, on a 128 KB stack, after 300 forks beside a busy thread, and on 20,000 short-lived threads. Memory stayed at 4 MB through 100,000 more orders and designs, many of them refused or rejected.
- **A file cut short:** the sample, at every byte. None panicked. A cut in its last four lines can leave a valid design, which is built.
- **Size and time:** slips of unit such as `when over 0.8`, a design with 10,000 shelves (1.2 s to compile), and one design with a single number changed (6 below).

### For the owner to decide
The kits and refusals here all keep to README.md and NOTES.md, but each could hurt a user. The worst is first.

1. **A shelf can have a seam in mid-air.** The box with `split top wider than 500` is built at 938 x 720 x 400. Each half of the top sticks out 450 from three dowels, and nothing joins the cabinet's two halves. The sample with `split bottom, top, back wider than 2800`, as a designer might write to fit a sheet, is built at 4000 x 1100 x 420 with all three seams in the middle of a bay. Should a seam need something under it?
2. **A `flat` panel holds up shelves however far it spans.** In the sample, put `inset bottom 80 from cabinet at bottom` in place of `flush bottom with cabinet at bottom`. At 6000 x 1100 x 420 it's built, with seven dividers and their shelves on a bottom that spans 5962 in the air. Declared as a `shelf`, that bottom is refused. Should a `flat` that a shelf relies on have a span too?
3. **Some heights have only two or three of a shelf's four pin holes.** This is the first open question in NOTES.md. Add `pins left_side, divider at right` and `pins divider, right_side at left` to the sample. At 500 x 720 x 420, the heights 121 and 601 have three, since a hinge's plate takes the fourth. At 1600 x 1100 x 420, the heights 121, 537, 569 and 985 have only the back two in each bay.
4. **Rounding refuses every other whole millimeter if two spaced rows have to line up.** The box with these lines is built at 801 and 803 wide. At 800 and 802 it's refused with "line 12 of the design doesn't hold at this size". Both b and m are in the middle, but the odd tenths put them 0.1 apart.
   ```
   upright a, b, c, m 19
   space a, b, c between l.right and r.left
   space m between l.right and r.left
   flush m with b at left
   flush a, b, c, m with cabinet at front, back
   flush a, b, c with cabinet at bottom
   size a, b, c, m height 300
   meet m.bottom with b.top
   ```
5. **Where two carcasses stand side by side, a door picks its neighbor's side.** The box with these lines is refused at 800 x 720 x 400, with "there's no room for 2 hinges from door onto m1", whose face m2 covers. With `upright m2, m1 19`, it's built. That follows your rule that a leaf takes the first upright in the kit.
   ```
   upright m1, m2 19
   flush m1, m2 with cabinet at bottom, back
   inset m1, m2 20 from cabinet at front
   join m1.top, m2.top to top.bottom
   space m1 between l.right and r.left
   meet m1.right with m2.left
   facing door 19
   flush door with cabinet at front, bottom
   inset door 1.5 from m2 at left, top
   gap 3 between door.right and r.left
   hinge door at left on m1, m2
   ```
6. **The time can grow with the cube of the parts, though README.md says the square.** It does for this wall of pigeonholes, whose dividers stop 80 above the floor. `S` stands for 20 names, and `S.left` for the left face of each.
   ```
   upright l, r 19
   flat bottom, top 19
   shelf S 19 span 800
   divider d 19 between l.right and r.left when over 100
   flush l, r, d, bottom, top, S with cabinet at front, back
   flush l, r with cabinet at bottom, top
   flush l with cabinet at left
   flush r with cabinet at right
   flush top, d with cabinet at top
   inset bottom, d 80 from cabinet at bottom
   space S between bottom.top and top.bottom
   join bottom.left, top.left, S.left to l.right
   join bottom.right, top.right, S.right to r.left
   split bottom, top, S at d joined
   ```

   | Width, at 2400 high and 400 deep | Parts | As written | With 0 in place of 80 |
   |-|-|-|-|
   | 10 m | 1,933 | 0.3 s | 0.1 s |
   | 30 m | 5,797 | 9 s | 0.8 s |
   | 50 m | 9,684 | 46 s | 2 s |
   | 100 m | 19,344 | 6 min | 9 s |

   I don't count it as a bug, since it only takes minutes at widths that no room has. But that sentence of README.md is wrong for this design.
7. **A leaf's width has no limit.** Without its two `split door` lines, the sample is built at 5000 x 720 x 420 with one door, 4997 wide, on two hinges.
8. **A rare line break after a comment hides the next statement.** The box with `# x`, then U+2028 and `edge top 2 at front`, is built without that strip, though an editor may show two lines. So it is with U+2029, U+0085, a form feed or a vertical tab. Between two statements, each of those is rejected.
