// Makes up fixed distances between a few panels, on any axis and in any order. The library and a
// plain model have to agree on which of these designs are contradictory.

import cabinet { Face, Plan }
import random

// The faces of `names[n]` along the axis are numbered 2n and 2n + 1, from low to high.
const names = ["cabinet", "frame", "a", "b", "c", "d"]

// It says that face `to` is this many millimeters beyond face `from`.
data Distance { from: Int, to: Int, mm: Int }
data Line { text: Text, distances: List<Distance> = [] }

fn size_of(panel: Int, mm: Int) -> Distance { Distance { from: 2 * panel, to: 2 * panel + 1, mm } }

fn inset(axis: Int, panel: Int, mm: Int, other: Int, side: Int) -> Line {
  Line {
    text: "inset {names[panel]} {mm} from {names[other]} at {Face.all[2 * axis + side]}",
    distances: [Distance { from: 2 * other + side, to: 2 * panel + side, mm: [mm, -mm][side] }],
  }
}

fn draw_line(edit rng: random.Rng, axis: Int) -> Line {
  (panel, other, mm) = (Int(rng.below(6)), Int(rng.below(6)), Int(rng.below(3)))
  match Int(rng.below(3)) {
    0 => Line {
      text: "size {names[panel]} {["width", "height", "depth"][axis]} {mm + 1}",
      distances: [size_of(panel, mm + 1)],
    }
    1 if panel != other and min(panel, other) > 0 => Line {
      text: "gap {mm} between {names[panel]}.{Face.all[2 * axis]} and {names[other]}.{Face.all[2 * axis + 1]}",
      distances: [Distance { from: 2 * other + 1, to: 2 * panel, mm }],
    }
    else => inset(axis, panel, mm, other, Int(rng.below(2)))
  }
}

// The frame fills the cabinet, a and b are at its ends, and c and d are spaced between them. That
// determines every face, so any more lines can only agree or disagree.
fn draw_design(edit rng: random.Rng) -> List<Line> {
  (axis, kinds) = (Int(rng.below(3)), ["upright", "flat", "facing"])
  (low, high) = (Face.all[2 * axis], Face.all[2 * axis + 1])
  others = Face.all.filter(face => face != low and face != high).map(face => "{face}")
  var lines: List<Line> = [
    Line { text: "{kinds[(axis + 1) % 3]} frame 1" },
    Line { text: "{kinds[axis]} a, b, c, d 1", distances: [2, 3, 4, 5].map(n => size_of(n, 1)) },
    Line { text: "flush frame, a, b, c, d with cabinet at {others.join(", ")}" },
    Line { text: "space c, d between a.{high} and b.{low}" },
  ]

  for side in 0..2 {
    lines.extend([inset(axis, 1, 0, 0, side), inset(axis, 2 + side, 0, 1, side)])
  }

  for _ in 0..1 + Int(rng.below(4)) { lines.push(draw_line(edit rng, axis)) }
  rng.shuffle(edit lines[2..])
  lines
}

// Pushes each face along for as long as it falls short of some distance. If the distances disagree,
// that never ends. The cabinet is kept at least 1 mm long.
fn agree(lines: [Line]) -> Bool {
  distances = lines.flat_map(line => line.distances)
  var at = [0; 12]
  for _ in 0..=12 {
    before = at
    at[1] = max(at[1], at[0] + 1)
    for each in distances {
      at[each.to] = max(at[each.to], at[each.from] + each.mm)
      at[each.from] = max(at[each.from], at[each.to] - each.mm)
    }

    if at == before { return true }
  }

  false
}

// Whether `line` disagrees with `chosen` and some of `rest`, though those agree with each other.
fn is_to_blame(line: Line, chosen: [Line], rest: [Line]) -> Bool {
  if not agree(chosen) { return false }
  if not agree(chosen + [line]) { return true }

  next = rest.first() else return false
  is_to_blame(line, chosen + [next], rest[1..]) or is_to_blame(line, chosen, rest[1..])
}

test "a design is contradictory exactly if its distances disagree, and one of those lines is named" {
  var rng = random.new(1), compiled = 0
  for _ in 0..2_000 {
    lines = draw_design(edit rng)
    _ = Plan.compile(lines.map(line => line.text).join("\n")) catch error {
      expect error.mistake == :contradictory and not agree(lines)
      expect error.line is some(number) and is_to_blame(lines[number - 1], [], lines)
      continue
    }

    expect agree(lines)
    compiled += 1
  }

  expect 400 <= compiled <= 1_600
}
