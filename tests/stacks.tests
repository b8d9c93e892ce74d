// Makes up designs of three boards, one above another, and compares what the library makes of each
// with a plain model. Most of these designs are wrong in some way, and the two have to agree on
// that.

import cabinet { DesignError, Order, Plan }
import random

const names = ["cabinet", "a", "b", "c"]
const thickness = 10

// The heights of the faces are numbered. Those of `names[n]` are 2n for its bottom and 2n + 1 for
// its top. A link says that `upper` is `distance` above `lower`, and `line` says the same in a
// design.
data Link { lower: Int, upper: Int, distance: Int, line: Text }

fn draw_link(edit rng: random.Rng, panel: Int) -> Link {
  other = (panel + 1 + Int(rng.below(3))) % 4
  distance = 10 * Int(rng.below(3))
  (name, from, mm) = (names[panel], names[other], distance / 10)
  match Int(rng.below(if other == 0 { 2 } else { 4 })) {
    0 => Link {
      lower: 2 * other,
      upper: 2 * panel,
      distance,
      line: "inset {name} {mm} from {from} at bottom",
    }
    1 => Link {
      lower: 2 * panel + 1,
      upper: 2 * other + 1,
      distance,
      line: "inset {name} {mm} from {from} at top",
    }
    2 => Link {
      lower: 2 * other + 1,
      upper: 2 * panel,
      distance,
      line: "gap {mm} between {name}.bottom and {from}.top",
    }
    else => Link {
      lower: 2 * panel + 1,
      upper: 2 * other,
      distance,
      line: "gap {mm} between {name}.top and {from}.bottom",
    }
  }
}

type Verdict = undetermined | impossible | built(List<Int>)

fn by_model(links: [Link], height: Int) -> Verdict {
  all = links
    + [1, 2, 3].map(n => Link { lower: 2 * n, upper: 2 * n + 1, distance: thickness, line: "" })
  var known = Map.of_pairs([(0, 0), (1, height)])
  for _ in 0..8 {
    for link in all {
      if known.get(link.lower) is some(lower) and not known.has(link.upper) {
        known[link.upper] = lower + link.distance
      }

      if known.get(link.upper) is some(upper) and not known.has(link.lower) {
        known[link.lower] = upper - link.distance
      }
    }
  }

  if known.size < 8 { return :undetermined }
  at = List.filled_by(8, face => known.get(face) else panic("all eight are known"))
  bottoms: List<Int> = [at[2], at[4], at[6]]
  rising = bottoms.sorted()
  fits = all.all(link => at[link.upper] - at[link.lower] == link.distance)
    and rising[0] >= 0
    and rising[0] + thickness <= rising[1]
    and rising[1] + thickness <= rising[2]
    and rising[2] + thickness <= height
  if fits { :built(bottoms) } else { :impossible }
}

// A post beside the boards reaches all of the cabinet's sides that they might not.
const start = """
  upright post 1
  flat a, b, c 1
  flush post with cabinet at left, bottom, top, front, back
  flush a, b, c with cabinet at right, front, back
  meet a.left, b.left, c.left with post.right
  """

fn by_library(links: [Link], height: Int) -> Verdict {
  plan = Plan.compile("{start}\n{links.map(link => link.line).join("\n")}") catch e {
    expect e.mistake != :invalid
    return if e.mistake == :undetermined { :undetermined } else { :impossible }
  }

  kit = plan.cut(Order { width: 100, height, depth: 100 }) catch _ { return :impossible }
  :built(kit.parts[1..].map(part => Int(part.finished.y.low)))
}

test "the library builds exactly the stacks that the model does, in the same places" {
  var rng = random.new(1), built = 0, undetermined = 0
  for _ in 0..1_500 {
    var links = List<Link>()
    for at in 0..3 + Int(rng.below(2)) { links.push(draw_link(edit rng, 1 + at % 3)) }
    height = 10 * (3 + Int(rng.below(8)))

    verdict = by_library(links, height)
    expect verdict == by_model(links, height)
    if verdict is :built(_) { built += 1 }
    if verdict is :undetermined { undetermined += 1 }
  }

  expect built >= 100 and undetermined >= 100 and built + undetermined <= 1_400
}
