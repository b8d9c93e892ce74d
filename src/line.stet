// Reads the words of one line of a design.

import scan
import ./design { DesignError, PanelFace }
import ./geometry { Face, Length, PositiveLength, max_length, millimeters, read_millimeters }

const name_bytes = ascii_set_where(c => c is 'a'..='z' | 'A'..='Z' | '0'..='9' | '_')
const number_bytes = ascii_set("0123456789.")

// Only some editors start a new line at these, so what follows one may or may not be a statement.
const rare_breaks: List<Text> = ["\u{2028}", "\u{2029}", "\u{85}", "\u{c}", "\u{b}"]

pub type Line { pub readonly number: Int, input: scan.Scanner, comment: Str? }

pub fn Line.new(number: Int, text: Str) -> Line {
  Line { number, input: scan.new(text, scan.Comments { line: "#" }), comment: text.cut('#').1 }
}

pub fn Line.error(self, message: Str) -> DesignError {
  DesignError { mistake: :invalid, line: @number, message }
}

// Whether only spaces and a comment are left.
pub fn Line.is_finished(edit self) -> Bool { @input.skip_to_token() is none }

pub fn Line.finish(edit self) {
  if not @is_finished() {
    fail @error("expected the line to end before \"{@input.rest.trim()}\"")
  }

  if @comment is some(comment) and rare_breaks.any(rare => comment.contains(rare)) {
    fail @error("this comment has an unusual line break in it, which could hide a statement")
  }
}

// Reads `keyword` if it comes next, and returns whether it did.
pub fn Line.accept(edit self, keyword: Str) -> Bool { @input.eat_keyword(keyword, name_bytes) }

pub fn Line.keyword(edit self, keyword: Str) {
  if not @accept(keyword) { fail @error("expected \"{keyword}\"") }
}

// Reads a word. `wanted` says what it's for, in case there's none.
pub fn Line.word(edit self, wanted: Str) -> Text {
  word: Text = @input.eat_word(name_bytes)
  if word.is_empty() { fail @error("expected {wanted}") }
  word
}

pub fn Line.name(edit self) -> Text { @word("a panel's name") }

// Reads a list such as "top, bottom".
pub fn Line.names(edit self) -> List<Text> {
  var names: List<Text> = [@name()]
  while @input.eat_token(",") { names.push(@name()) }
  names
}

pub fn Line.face(edit self) -> Face {
  wanted = "left, right, bottom, top, front or back"
  Face.from_name(@word(wanted)) else fail @error("expected {wanted}")
}

// Reads a list such as "at front, back".
pub fn Line.faces(edit self) -> List<Face> {
  @keyword("at")
  var faces: List<Face> = [@face()]
  while @input.eat_token(",") { faces.push(@face()) }
  faces
}

// Reads a face such as "door.left".
pub fn Line.panel_face(edit self) -> PanelFace {
  panel = @name()
  if not @input.eat(".") {
    fail @error("expected one of {panel}'s faces, such as {panel}.left")
  }

  PanelFace { panel, face: @face() }
}

// Reads a list such as "top.left, bottom.left".
pub fn Line.panel_faces(edit self) -> List<PanelFace> {
  var faces: List<PanelFace> = [@panel_face()]
  while @input.eat_token(",") { faces.push(@panel_face()) }
  faces
}

pub fn Line.length(edit self) -> Length {
  read_millimeters(@input.eat_word(number_bytes))
    else fail @error("expected a length from 0 to {millimeters(max_length)}, in steps of 0.1")
}

pub fn Line.positive_length(edit self) -> PositiveLength {
  PositiveLength.of(@length()) else fail @error("expected a length of more than 0")
}
