# Reviews

## 2027-01-08, at 996f4f9
**No bug found.** Lengths are in millimeters, and sizes are width x height x depth. The box is in tests/samples.tests, and the sample is designs/storage_unit.cabinet.

### What I tried
All of it went through the built library, from C++.
- **Odd text:** about 55 designs with malformed or huge numbers, NUL, other encodings, keywords as names, `cabinet` as a panel, and the same design twice.
- **Slips:** 200,000 random changes to the sample, at random sizes, of which 30,440 were built. None panicked.
- **Known answers:** the sample at 2,000 sizes, with and without pins. The printed doors and shelves add up to the width, pins change no other line, and every pin hole matches a separate calculation. I also tried pins on parts from 30 to 79.1 deep.
- **Callers:** an empty design, extreme sizes, and 12,000 cuts from one plan, eight threads at a time, each freed on another thread. The kits agreed, and memory stayed at 5 MB.
- **Large orders:** the sample at 100 m each way takes 2 s, or 3.4 s with pins. A wall of pigeonholes with 8,943 parts takes 3 s, and a stack of 200 loose shelves 0.7 s, whether they're declared from the bottom or the top.

### For the owner to decide
None of these breaks a rule as README.md and NOTES.md define it. But each is built without a warning, and could hurt a user. The worst is first.

1. **A 16 mm divider gets next to no pin holes in its right face.** The pin ticket's case 4 with `divider d 16` has 60 holes in the left faces and none in the right. At 16.1 it has 60 in each. That's a common board, and a shelf on pins then only fits the leftmost bay. Nothing in the kit says that holes were left out. This is the second open question in NOTES.md. Should the design be rejected, or the kit say so?
2. **An upright that's fastened to nothing can hold up a shelf,** if it's the leftmost or rightmost. The first five lines below are refused at 400 x 720 x 400 with "board would tip", and at 800 wide for their span. With all nine, both are built, with no dowels and the fin in the air, 651 above the floor. You settled that the room holds the outermost uprights, but here that defeats rules 6 and 8.
   ```
   upright post 19
   shelf board 19 span 800
   flush board with cabinet at left, right, top, front, back
   flush post with cabinet at left, bottom, front, back
   meet post.top with board.bottom
   upright fin 19
   flush fin with cabinet at right, front, back
   meet fin.top with board.bottom
   size fin height 50
   ```
3. **Any dowel turns off the check for tipping, even one that only adds weight.** The same first five lines with these are built at 400 x 720 x 400. The board still lies loose on its post, and now has a lip hanging from its free end.
   ```
   facing lip 19
   flush lip with cabinet at right, front
   size lip width 200
   size lip height 50
   join lip.top to board.bottom
   ```
4. **A part that no shelf needs can float.** The box with `flat f 19` and `inset f 100 from cabinet at left, right, front, back, bottom` is built, though f touches nothing. So is an upright in the air that carries a hinged door and has pin holes. A forgotten `join` can therefore reach the factory.
5. **Some supports count for more than they could carry.** With l and r only 100 deep and at the back, the box is built at 800 x 720 x 2000, and its top overhangs them by 1900. An upright also holds up a shelf while only 0.1 of its depth stands on a rail.
6. **A door may not open.** test/cupboard.cabinet with all of its gaps at 0 is built and hinged. The sample with sides 50 thick is hinged with an overlay of 48.5, so its cups lie wholly in front of the side's edge.

Hinge arms that meet or stick out are built too, as README.md says. You've settled both.
