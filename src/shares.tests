test first_shares {
  11, 3, 0 => 0
  11, 3, 1 => 4
  11, 3, 2 => 8
  11, 3, 3 => 11
  2, 3, 3  => 2
  0, 1, 1  => 0
}

// The lengths of the pieces, in a whole that doesn't start at 0.
fn lengths(whole: Length, separator: Length, longest: PositiveLength) -> List<Int>? {
  pieces = try divide(Extent { low: 7, high: 7 + whole }, separator, longest)
  pieces.map(piece => Int(piece.length()))
}

test lengths {
  8000, 190, 8000  => some([8000])
  8001, 190, 8000  => some([3906, 3905])
  16190, 190, 8000 => some([8000, 8000])
  16191, 190, 8000 => some([5271, 5270, 5270])
  3, 0, 1          => some([1, 1, 1])
  191, 190, 100    => none
}

// What's left of the stretch from 100 to 200.
fn left_by(starts: [Int], width: Size) -> Text {
  pieces = cut_out(Extent { low: 100, high: 200 }, starts, width) else return "no room"
  pieces.map(piece => "{piece.low}-{piece.high}").join(" ")
}

test "cuts split what they lie inside, and pass by what they only touch" {
  expect left_by([], 10) == "100-200"
  expect left_by([-5, 90, 120, 150, 200], 10) == "100-120 130-150 160-200"
  expect left_by([100, 150, 200], 0) == "100-150 150-200"
}

test "a cut has to leave something on both sides" {
  expect left_by([101, 112, 189], 10) == "100-101 111-112 122-189 199-200"
  expect left_by([each(91, 100, 190, 199)], 10) == "no room"
  expect left_by([120, 130], 10) == "no room"
}
