// A joint whose parts don't touch is refused for that, and not for having no room for dowels.

import ./samples { answer, box, sample }

fn with_divider_height(height: Str) -> Text {
  design = sample().replace("join divider.top to top.bottom", "size divider height {height}")
  answer(design, 12000, 11000, 4200)
}

// The upper shelf's bottom is 701.7 mm above the divider's.
test with_divider_height {
  "400"   => "upper_shelf 2 is joined to divider, but doesn't touch it"
  "701.7" => "upper_shelf 2 is joined to divider, but doesn't touch it"
  "701.8" => "there's no room for two dowels from upper_shelf 2 into divider"
}

test "parts that touch can still have no room for dowels" {
  expect answer(box, depth: 600) == "there's no room for two dowels from top into l"
}
