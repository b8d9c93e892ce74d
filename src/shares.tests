test first_shares {
  11, 3, 0 => 0
  11, 3, 1 => 4
  11, 3, 2 => 8
  11, 3, 3 => 11
  2, 3, 3  => 2
  0, 1, 1  => 0
}

// The lengths of the pieces, in a whole that doesn't start at 0.
fn lengths(whole: Length, separator: Length, longest: PositiveLength) -> List<Int>? {
  pieces = try divide(Extent { low: 7, high: 7 + whole }, separator, longest)
  pieces.map(piece => Int(piece.length()))
}

test lengths {
  8000, 190, 8000  => some([8000])
  8001, 190, 8000  => some([3906, 3905])
  16190, 190, 8000 => some([8000, 8000])
  16191, 190, 8000 => some([5271, 5270, 5270])
  3, 0, 1          => some([1, 1, 1])
  191, 190, 100    => none
}
