// Each end that a split makes in a shelf has to be held up.

import ./samples { answer, box, cupboard, sample }

const split = "split top wider than 500"

test "a shelf can't have a seam in mid-air, though a flat panel can" {
  design = "{box}\n{split}"
  expect answer(design, width: 5380) == "3 parts, 6 dowels"
  expect answer(design, width: each(5381, 9380)) == "nothing holds up the right end of top 1"
  expect answer(design.replace("shelf top 19 span 900", "flat top 19"), width: 9380)
    == "4 parts, 6 dowels"
}

test "any other reason to refuse an order comes before a seam" {
  expect answer("{box}\n{split}", width: 10000)
    == "top 1 would span 962 mm, and may only span 900 mm"

  design = "{cupboard()}\n{split}"
  expect answer(design.replace("gap 3", "gap 5.1")) == "door has nothing to hang on"
  expect answer("{design}\nedge door 5 at left") == "there's no room for 2 hinges from door onto l"
  expect answer(design) == "nothing holds up the right end of top 1"
}

const centered = "space post between l.right and r.left"
const grounded = "flush post with cabinet at bottom"

// The box, with a post under the seam in its top.
fn propped() -> Text {
  """
    {box}
    {split}
    upright post 19
    {centered}
    flush post with cabinet at front, back
    {grounded}
    meet post.top with top.bottom
    """
}

fn propped_with(line: Str, changed: Str) -> Text {
  answer(propped().replace(line, changed), width: 9380)
}

test "an upright has to be under a split end, and reach to it" {
  expect answer(propped(), width: 9380) == "5 parts, 6 dowels"
  expect propped_with(split, "{split} gap 18.8") == "5 parts, 6 dowels"
  expect propped_with(split, "{split} gap 19") == "nothing holds up the right end of top 1"
}

fn with_post_at(inset: Str) -> Text {
  propped_with(centered, "inset post {inset} from cabinet at left")
}

test with_post_at {
  "449.9" => "nothing holds up the right end of top 1"
  "450"   => "nothing holds up the left end of top 2"
  "450.1" => "5 parts, 6 dowels"
  "468.9" => "5 parts, 6 dowels"
  "469"   => "nothing holds up the right end of top 1"
}

test "an upright under a split end has to cross the middle of the shelf's depth" {
  (deep, shallow) =
    ("post with cabinet at front, back", "post with cabinet at back\nsize post depth")
  expect propped_with(deep, "{shallow} 200.1") == "5 parts, 6 dowels"
  expect propped_with(deep, "{shallow} 200") == "nothing holds up the right end of top 1"
}

test "the upright has to be held up itself, if only by the same shelf" {
  floating = propped().replace(grounded, "size post height 50")
  hanging = floating.replace("meet post.top with", "join post.top to")
  expect answer(floating, width: 9380) == "nothing holds up the right end of top 1"

  // A post has no room for dowels under a seam, so it hangs from the shelf by way of a rail.
  railed = """
    {floating.replace("post with cabinet at front, back", "post with cabinet at front")}
    facing rail 19
    flush rail with cabinet at back
    flush rail with post at bottom
    inset rail 300 from cabinet at left, right
    join rail.top to top.bottom
    join post.back to rail.front
    """.replace("height 50", "height 100")
  expect answer(hanging, width: 9380) == "there's no room for two dowels from post into top 1"
  expect answer(railed, width: 9380) == "6 parts, 12 dowels"
}

test "a part's left end is named before its right" {
  // The top is in thirds. The post is under the middle one, and the leg under the first one's end.
  design = """
    {propped().replace("than 500", "than 300")}
    upright leg 19
    flush leg with post at bottom, top, front, back
    inset leg 300 from cabinet at left
    """

  expect answer(design, width: 9380) == "nothing holds up the left end of top 2"
  expect answer(design.replace("leg 300", "leg 300.1"), width: 9380)
    == "nothing holds up the right end of top 2"
}

test "a split shelf's outer ends may overhang" {
  design = """
    upright l, post, r 19
    shelf top 19 span 900
    flush top with cabinet at left, right, top, front, back
    flush l, post, r with cabinet at bottom, front, back
    meet l.top, post.top, r.top with top.bottom
    inset l 50 from cabinet at left
    inset r 50 from cabinet at right
    {centered}
    {split}
    """

  expect answer(design) == "5 parts, 0 dowels"
}

test "the sample's bottom and back can be split in the middle of a bay, but not its top" {
  design = "{sample()}\nsplit bottom, top, back wider than 2800"
  expect answer(design, 40000, 11000, 4200) == "nothing holds up the right end of top 1"
  expect answer(design.replace("bottom, top, back wider", "bottom, back wider"), 40000, 11000, 4200)
    .starts_with("31 parts, ")
}

test "the sample's shelves have to be joined to the dividers that they're split at" {
  expect answer(sample().replace("divider joined", "divider"), 8500, 11000, 4200)
    == "nothing holds up the right end of lower_shelf 1"
}
