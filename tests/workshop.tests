// For each made-up cabinet, the library has to give the same kit as the model, or refuse for the
// same reason.

import random
import ./kits { by_library }
import ./model { Outcome, by_model }
import ./sketches { draw_hinged_sketch, draw_pinned_sketch, draw_seamed_sketch, draw_sketch }

test "a made-up cabinet gets the kit or the refusal that the model gives" (seed: u64) {
  var rng = random.new(seed)
  sketch = draw_sketch(edit rng)
  expect by_library(sketch) == by_model(sketch)
}

test "the library agrees with the model on many cabinets of each outcome" {
  var rng = random.new(1), counts = Map<Text, Int>()
  for at in 0..3_000 {
    sketch = if at < 2_000 { draw_sketch(edit rng) } else { draw_seamed_sketch(edit rng) }
    outcome = by_library(sketch)
    expect outcome == by_model(sketch)
    counts.increment(match outcome {
      :built(_, _, _, _) => "built"
      :refused(:too_small(_)) => "too small"
      :refused(:overlap(_)) => "overlap"
      :refused(:loose_joint(_)) => "loose joint"
      :refused(:not_touching(_)) => "not touching"
      :refused(:unsupported(name)) if name.starts_with("lower") or name.starts_with("upper") =>
        "unsupported upright"
      :refused(:unsupported(_)) => "unsupported"
      :refused(:long_span(_)) => "long span"
      :refused(:tips(_)) => "tips"
      :refused(:unsupported_end(_)) => "unsupported end"
      else => "other"
    })
  }

  expect counts.size == 10 and counts.values().all(count => count >= 10)
}

test "a made-up cabinet's leaves get the hinges that the model gives" (seed: u64) {
  var rng = random.new(seed)
  sketch = draw_hinged_sketch(edit rng)
  expect by_library(sketch) == by_model(sketch)
}

test "the library agrees with the model on many hinged cabinets of each outcome" {
  var rng = random.new(1), counts = Map<Text, Int>()
  for _ in 0..2_000 {
    sketch = draw_hinged_sketch(edit rng)
    outcome = by_library(sketch)
    expect outcome == by_model(sketch)
    counts.increment(match outcome {
      :built(_, _, _, _) => "built"
      :refused(:nothing_to_hang_on(_)) => "nothing to hang on"
      :refused(:no_room_for_hinges(_)) => "no room"
      else => "other"
    })
  }

  expect counts.size == 4 and counts.values().all(count => count >= 100)
}

test "a leaf never prefers a neighbor's side to its own" {
  var rng = random.new(1)
  for _ in 0..500 {
    var sketch = draw_hinged_sketch(edit rng)
    neighbors = sketch.add_neighbors(edit rng)
    alone = by_library(sketch)
    names_own_sides = sketch.boards
      .filter_map(board => board.hinging)
      .all(((_, named)) => named.has("left_side") and named.has("right_side"))
    for edit board in sketch.boards {
      if board.hinging is some((edge, named)) { board.hinging = (edge, named + neighbors) }
    }

    outcome = by_library(sketch)
    if names_own_sides { expect outcome == alone }
    expect outcome == by_model(sketch)
  }
}

test "a made-up cabinet gets the pin holes that the model gives" (seed: u64) {
  var rng = random.new(seed)
  sketch = draw_pinned_sketch(edit rng)
  expect by_library(sketch) == by_model(sketch)
}

test "many cabinets get the model's pin holes, and otherwise the same answer as without them" {
  set_time_limit(120s)
  var rng = random.new(1), with_holes = 0
  for _ in 0..1_000 {
    var sketch = draw_pinned_sketch(edit rng)
    outcome = by_library(sketch)
    expect outcome == by_model(sketch)
    if outcome is :built(_, _, _, [_, ..]) { with_holes += 1 }

    for edit board in sketch.boards { board.pin_faces.clear() }
    expect by_library(sketch) == match outcome {
      :built(pieces, dowels, fittings, _) => Outcome.built(pieces, dowels, fittings, [])
      :refused(_) => outcome
    }
  }

  expect with_holes >= 300
}
