// How a design becomes parts, and how a refusal is worded. tests/ has a file for each later stage.

import ./tests/samples { boards, carcass, cut_carcass, dividers }

fn Kit.named(self, name: Str) -> Part {
  @parts.first_where(each => each.name == name) else panic("the kit has no {name}")
}

test "the sides and the top add up to the ordered width" {
  kit = cut_carcass("", width: 12345)
  expect kit.parts.map(each => each.name) == ["l", "r", "bottom", "top"]
  expect kit.named("top").finished.x == Extent { low: 190, high: 12155 }
  expect kit.named("r").finished.x == Extent { low: 12155, high: 12345 }
}

test "a cabinet that's too low for its top and bottom is refused" {
  expect cut_carcass("", height: 380) succeeds
  expect cut_carcass("", height: 379) fails :overlap(order.Pair { first: "bottom", second: "top" })
}

test "a panel that's drawn through another is refused" {
  back = "facing back 8\nflush back with cabinet at left, right, bottom, top, back"
  expect cut_carcass(back) fails :overlap(order.Pair { first: "l", second: "back" })
}

test "a comment needn't be UTF-8, but a name has to be ASCII" {
  expect Plan.compile(concat([carcass(), "\n# T", [0xfc], "r"])) succeeds
  expect Plan.compile(concat(["facing T", [0xfc], "r 19"])) fails DesignError { line: 1, .. }
}

test "the solving order can be read" {
  steps = Plan.compile(carcass()).describe_steps()
  expect steps.size == 24 and steps[0] == "l.left = cabinet.left"
}

test "a strip changes a panel's cut size, and not its finished one" {
  top = cut_carcass("edge top 2 at front\nedge top 0.4 at left").named("top")
  expect top.finished == cut_carcass("").named("top").finished
  expect top.cut == CutSize { length: 7616, width: 3980, thickness: 190 }
  expect top.strips.map(strip => strip.length) == [7620, 3980]
}

test "spaced panels leave equal gaps, and the lowest gaps get the odd tenths" {
  kit = cut_carcass(boards, height: 6792)
  expect kit.named("thin").finished.y == Extent { low: 190 + 2001, high: 2351 }
  expect kit.named("thick").finished.y == Extent { low: 2351 + 2001, high: 4602 }
  expect kit.named("top").finished.y.low == 4602 + 2000
}

test "spaced panels have to fit their opening" {
  expect cut_carcass(boards, height: 790) succeeds
  expect cut_carcass(boards, height: 789) fails :too_small("thin")
}

test "a panel can't be spaced in an opening that depends on it" {
  circular = boards.replace(
    "thin, thick between bottom.top and top.bottom",
    "thin between bottom.top and thick.bottom",
  )
  expect cut_carcass("{circular}\nspace thick between thin.top and top.bottom") fails DesignError {
    mistake: :undetermined,
    ..,
  }
}

// Where each part of a panel starts and ends, from left to right.
fn Kit.pieces(self, panel: Str) -> List<(Int, Int)> {
  @parts
    .filter(each => each.panel == panel)
    .map(each => (Int(each.finished.x.low), Int(each.finished.x.high)))
}

test "dividers are added only when a bay would be too wide" {
  expect cut_carcass(dividers, width: 8380).pieces("divider").is_empty()
  expect cut_carcass(dividers, width: 8381).pieces("divider") == [(4096, 4286)]
  expect cut_carcass(dividers, width: 16570).pieces("divider") == [(8190, 8380)]
  expect cut_carcass(dividers, width: 16571).pieces("divider") == [(5461, 5651), (10921, 11111)]
}

test "a divider only has to fit an order that has one" {
  (depth, refusal) = each(
    ("flush divider with bottom at front\nsize divider depth 500", Refusal.outside("divider")),
    ("flush divider with bottom at back\nsize divider depth 500", Refusal.outside("divider")),
    ("inset divider 200 from bottom at front, back", Refusal.too_small("divider")),
  )
  unfit = dividers.replace("flush divider with bottom at front, back", depth)
  split = "{boards}\n{unfit}\nsplit thin, thick at divider"
  expect cut_carcass(split, width: 8381) fails Refusal(reason) and reason == refusal
  expect cut_carcass(split, width: 8380) == cut_carcass(boards, width: 8380)
}

test "a panel's parts are numbered only if there are several" {
  expect cut_carcass(dividers, width: 9000).parts.last()?.name == "divider"
  expect cut_carcass(dividers, width: 20000).parts.last()?.name == "divider 2"
}

test "a divider can't pass through a panel" {
  expect cut_carcass("{dividers}\n{boards}", width: 9000) fails :overlap(Pair {
    first: "divider",
    second: "thin",
  })
}

test "panels that are split at the dividers fill each bay" {
  split = "{dividers}\n{boards}\nsplit thin, thick at divider"
  expect cut_carcass(split, width: 8380).pieces("thin") == [(190, 8190)]
  expect cut_carcass(split, width: 16571).pieces("thin")
    == [(190, 5461), (5651, 10921), (11111, 16381)]
}

// A door inside the carcass, with a gap of 2 mm around it.
const inset_door = """
  facing door 19
  flush door with cabinet at front
  inset door 2 from bottom at left, right
  gap 2 between bottom.top and door.bottom
  gap 2 between door.top and top.bottom
  """

test "inset doors keep their gap on both sides of a divider" {
  kit = cut_carcass("{dividers}\n{inset_door}\nsplit door at divider gap 2", width: 8381)
  expect kit.pieces("divider") == [(4096, 4286)]
  expect kit.pieces("door") == [(210, 4076), (4306, 8171)]
}

test "overlaid doors leave their gap over the middle of a divider" {
  set_back =
    dividers.replace("at front, back", "at back\ngap 1 between door.back and divider.front")
  kit = cut_carcass("{inset_door}\n{set_back}\nsplit door over divider gap 3", width: 8381)
  expect kit.pieces("door") == [(210, 4176), (4206, 8171)]
}

test "a door that's too wide becomes equal leaves, and each gets its strips" {
  leaves = "{inset_door}\nsplit door wider than 600 gap 3\nedge door 2 at left, right"
  expect cut_carcass(leaves, width: 6420).pieces("door") == [(210, 6210)]
  expect cut_carcass(leaves, width: 6421).pieces("door") == [(210, 3196), (3226, 6211)]
  expect cut_carcass(leaves, width: 6421).named("door 2").cut.width == 2985 - 40
}

test "gaps that leave nothing of a door are refused" {
  expect cut_carcass(
    "{dividers}\n{inset_door}\nsplit door at divider gap 400",
    width: 8381,
  ) fails :too_small("door")
}

test "dividers that leave no room for the bays are refused" {
  thick = dividers.replace("19", "900")
  expect cut_carcass(thick, width: 9000) fails :too_small("divider")
  expect cut_carcass("{boards}\n{thick}\nsplit thin at divider", width: 9000) fails :too_small(
    "divider"
  )
}

const pair = Pair { first: "top", second: "side" }

test describe_refusal {
  :bad_size           => "each dimension has to be from 0.1 mm to 100000 mm"
  :mismatch(7)        => "line 7 of the design doesn't hold at this size"
  :outside("top")     => "top would stick out of the cabinet"
  :overlap(pair)      => "top and side would overlap"
  :loose_joint(pair)  => "there's no room for two dowels from top into side"
  :unsupported("top") => "nothing holds top up"
  :tips("top")        => "top would tip"
  :long_span(LongSpan { shelf: "top", span: 8001, allowed: 8000 }) => "top would span 800.1 mm, and may only span 800 mm"
}
