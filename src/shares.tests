test first_shares {
  11, 3, 0 => 0
  11, 3, 1 => 4
  11, 3, 2 => 8
  11, 3, 3 => 11
  2, 3, 3  => 2
  0, 1, 1  => 0
}
