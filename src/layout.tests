import ./order { Order }
import ./parse { parse }
import ./solving_order { solving_order }

// A door with 2 mm around it, in front of one side.
const door = """
  facing door 19
  upright side 19
  inset door 2 from cabinet at left, right, bottom, top
  flush door with cabinet at front
  gap 1.5 between door.back and side.front
  flush side with cabinet at left, bottom, top, back
  """

fn block_in(text: Str, order: Order, panel: Str) -> Block {
  design = parse(text)
  Layout.solve(solving_order(design), design.equations, order.outline()).block_of(panel)
}

const ordered = Order { width: 6001, height: 7200, depth: 4000 }

test "faces follow the ordered size, less the gaps" {
  expect block_in(door, ordered, "door") == Block {
    x: Extent { low: 20, high: 5981 },
    y: Extent { low: 20, high: 7180 },
    z: Extent { low: 0, high: 190 },
  }

  expect block_in(door, ordered, "side").z == Extent { low: 205, high: 4000 }
}

test "a size that the design fixes has to be the one that's ordered" {
  fixed = "{door}\nsize cabinet height 720"
  expect block_in(fixed, ordered, "side").y.length() == 7200
  expect block_in(fixed, Order { ..ordered, height: 7201 }, "side") fails :mismatch(7)
}

test "a panel needs room, and has to stay inside the cabinet" {
  expect block_in(door, Order { ..ordered, depth: 206 }, "side").z.length() == 1
  expect block_in(door, Order { ..ordered, depth: 205 }, "side") fails :too_small("side")
  expect block_in(door, Order { ..ordered, width: 189 }, "side") fails :outside("side")
  expect block_in(door, Order { ..ordered, height: 19 }, "door") fails :too_small("door")

  on_the_right = door.replace("at left, bottom, top, back", "at right, bottom, top, back")
  expect block_in(on_the_right, Order { ..ordered, width: 190 }, "side").x.low == 0
  expect block_in(on_the_right, Order { ..ordered, width: 189 }, "side") fails :outside("side")
}

test "a size out of range is refused" {
  depth = each(0, -1, 1_000_001, Int.min_value(), Int.max_value())
  expect block_in(door, Order { ..ordered, depth }, "side") fails :bad_size
}
