// Hangs the doors of the sample design and of a small cupboard.

import ./samples { answer, cupboard }

const storage_unit: [u8] = embed "../designs/storage_unit.cabinet"

fn sample() -> Text {
  "{storage_unit.utf8_lossy()}hinge door at left on left_side, divider, right_side"
}

test "a leaf only hangs on an upright that its line names" {
  design = sample().replace("left_side, divider, right_side", "left_side, right_side")
  expect answer(design, width: 16000) == "door 2 has nothing to hang on"
}

test "an upright's front can be 5 mm behind the leaf, and no more" {
  expect answer(sample().replace("gap 1 ", "gap 5 "), width: 5000) == "8 parts, 32 dowels"
  expect answer(sample().replace("gap 1 ", "gap 5.1 "), width: 5000)
    == "door has nothing to hang on"
}

test "one of a leaf's edges has to be within 5 mm of an upright" {
  apart = cupboard().replace("gap 3", "gap 5.1")
  face = each("l.right", "door.right")
  expect answer(apart) == "door has nothing to hang on"
  expect answer(apart.replace("5.1 between {face}", "5 between {face}")) == "4 parts, 6 dowels"
}
