import ./pieces { spell }

test "two pieces that no probe touches could be swapped" {
  expect not has_one_answer([spell("CAT")], [0])
  expect has_one_answer([spell("CAT")], [0, 3])
}

test "a probe doesn't say which line a letter is in" {
  expect not has_one_answer([spell("NO"), spell("ON")], [0, 1, 2, 3, 4, 5])
  expect has_one_answer([spell("NO"), spell("OX")], [0])
}

test "swapping identical pieces isn't another answer" { expect has_one_answer([spell("ZOO")], [0]) }

test "spaces of different widths are different pieces, though a probe can't tell them apart" {
  expect not has_one_answer([spell("A12")], [0, 1, 2, 3, 4, 5])
  expect has_one_answer([spell("A22")], [0])
}
