// Makes the slips that a designer might in the sample design. None of them may cause a panic,
// or make the library pass over a statement.

import cabinet { DesignError, Kit, Order, Plan }
import random
import ./samples { answer, box, sample }

// Replaces a word with one from elsewhere in the design, or leaves out a line.
type Slip = wrong_word(u16, u16, u16) | missing_line(u16)
type Slips = List<Slip> where it.size <= 3

fn statements() -> List<Text> {
  sample()
    .lines()
    .filter(line => not line.is_blank() and not line.starts_with("#"))
    .map(line => "{line}")
}

fn with_slips(slips: [Slip]) -> Text {
  var lines: List<List<Text>> = statements().map(line => line.words().map(word => "{word}"))
  words = lines.flat_map(line => line)
  for slip in slips {
    match slip {
      :wrong_word(line, word, other) => {
        edit changed = lines[Int(line) % lines.size]
        changed[Int(word) % changed.size] = words[Int(other) % words.size]
      }
      :missing_line(line) => _ = lines.remove(Int(line) % lines.size)
    }
  }

  lines.map(line => line.join(" ")).join("\n")
}

test "a design with slips in it is rejected, refused or built" (slips: Slips, width: u16) {
  order = Order { width, height: 11_000, depth: 4_200 }
  kit = Plan.compile(with_slips(slips)).cut(order) catch e {
    expect not "{e}".is_empty()
    return
  }

  expect kit.parts.all(part => part.finished.x.high <= width)
}

fn kit_of(design: [u8]) -> Kit {
  Plan.compile(design).cut(Order { width: 12_000, height: 11_000, depth: 4_200 })
}

test "a statement that's repeated with another length is never built" {
  var lines = statements()
  at = each(0..lines.size)

  // Splits apply in turn, so two of them don't disagree.
  if lines[at].starts_with("split") { return }

  var words = lines[at].words().map(word => "{word}")
  changed = each(0..words.size)
  words[changed] = "{(words[changed].to_float() else return) + 0.5}"
  lines.insert(at, words.join(" "))
  expect kit_of(lines.join("\n")) fails _
}

test "a design reads the same however its lines end" (seed: u64) {
  endings = ["\n", "\r\n", "\r", " # A comment\n", " # A comment\r\n", " # A comment\r"]
  var rng = random.new(seed), text = ""
  for line in statements() { text.add("{line}{endings[rng.below(endings.size)]}") }

  expect kit_of(text) == kit_of(sample())
  expect Plan.compile("{text}glue") fails DesignError { line, .. } and line == statements().size + 1
}

const rare_breaks: List<Text> = ["\u{2028}", "\u{2029}", "\u{85}", "\u{c}", "\u{b}"]

test "a comment can't hide a statement behind a rare line break" {
  design = "{box}\n# x{each(rare_breaks)}edge top 2 at front"
  expect answer(design).starts_with("invalid, line 9: ")
}

test "a comment can have the byte 0x85, alone or in another character" {
  expect Plan.compile("{box}\n# Å") succeeds
  expect Plan.compile(concat([box, "\n# ", [0x85]])) succeeds
}

// Any byte but LF or CR, or else all or part of a rare line break.
fn draw_scrap(edit rng: random.Rng) -> List<u8> {
  if rng.below(2) == 0 {
    return [u8(rng.below(256))].filter(byte => byte != '\n' and byte != '\r')
  }

  whole = rare_breaks[rng.below(rare_breaks.size)].bytes
  whole.filter(_ => rng.below(3) > 0)
}

test "a comment changes nothing, unless a line break in it makes its line invalid" {
  var rng = random.new(1), rejected = 0
  plain = kit_of(sample())
  for _ in 0..1_000 {
    var lines = statements().map(line => copy line.bytes), comment = List<u8>()
    for _ in 0..rng.below(6) { comment.append(draw_scrap(edit rng)) }

    // It follows a statement, or has a line to itself.
    at = rng.below(lines.size)
    if rng.below(2) == 0 { lines.insert(at, []) }
    lines[at] = concat([lines[at], "#", comment])
    design = lines.join("\n")
    if rare_breaks.any(rare => comment.contains(rare)) {
      expect Plan.compile(design) fails DesignError { mistake: :invalid, line, .. }
        and line == at + 1
      rejected += 1
    } else {
      expect kit_of(design) == plain
    }
  }

  expect 200 <= rejected <= 800
}
