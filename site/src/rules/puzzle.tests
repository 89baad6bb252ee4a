import ./pieces { spell }

test "a puzzle is refused if a line doesn't fit, a probe is outside, or it has two answers" {
  lines: List<Line> = [spell("CAT"), spell("OX2")]
  expect Puzzle.checked(lines, 8, [0, 3]) is not none
  expect Puzzle.checked(lines, 9, [0, 3]) is none
  expect Puzzle.checked([spell("CAT"), spell("OX3")], 8, [0, 3]) is none
  expect Puzzle.checked(lines, 8, [0, 3, 8]) is none
  expect Puzzle.checked(lines, 8, [0]) is none
}

test "another real word from the same pieces isn't accepted" {
  puzzle = Puzzle.checked([spell("CAT")], 8, [0, 3]) else panic("it has one answer")
  expect puzzle.accepts([spell("CAT")])
  expect not puzzle.accepts([spell("ACT")])
}
