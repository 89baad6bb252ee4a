import ./pieces { Line, spell, total_width }
import ./tickets { ticket_for }

// Each move that's forced in an empty frame, as its row, its piece's name, its start and why.
fn first_steps(symbols: [Str], probes: [Int]) -> List<(Int, Text, Int, Reason)> {
  lines: List<Line> = symbols.map(spell)
  frame = Frame.spilled(lines, total_width(lines[0]))
  deductions(frame, probes.map(column => ticket_for(lines, column, frame)))
    .map(step => (step.move.id.row, frame.piece(step.move.id).name(), step.move.start, step.reason))
}

expect first_steps(["CAT"], []).is_empty()
expect first_steps(["OW"], [3]).is_empty()

test "a piece isn't put where it would leave a gap that nothing fills" {
  // The O would also miss the probe from column 1, but the W can't fill the gap to its left.
  expect first_steps(["OW"], [4]) == [(0, "O", 0, :only_place(1)), (0, "W", 3, :only_filler(4))]
}

test "two identical pieces are forced into their only two places" {
  expect first_steps(["ZOO"], [0])
    == [(0, "O", 3, :only_place(2)), (0, "O", 6, :only_place(2)), (0, "Z", 0, :only_filler(0))]
}

test "a column that only one piece can cover gets that piece" {
  expect first_steps(["OZO"], [0]) == [(0, "O", 0, :only_filler(0))]
}

test "a probe gets its letter from the only line that has one" {
  column = each(0..3)
  expect first_steps(["XO", "ON"], [column]).has((0, "X", 0, :probe_needs_it(column)))
}
