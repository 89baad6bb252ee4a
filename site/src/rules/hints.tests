import ./frame { PieceId }
import ./pieces { spell }
import ./samples { set_text }
import ./tickets { ticket_for }

// The hint that's given after `begun` has been set at the start of the first line.
fn hint_after(begun: Str, symbols: [Str], probes: [Int]) -> Text? {
  lines: List<Line> = symbols.map(spell)
  var frame = Frame.spilled(lines, total_width(lines[0]))
  set_text(edit frame, 0, 0, begun)
  hint_from_frame(lines, frame, probes.map(column => ticket_for(lines, column, frame)))
    ?.explain(frame)
}

test "a wrong piece is pointed out, even if no probe objects to it" {
  expect hint_after("CT", ["CAT"], [0, 5]) == "Line 1’s T doesn’t belong in columns 4–5."
  expect hint_after("1", ["2A1"], [0, 1]) == "Line 1’s 1-unit space doesn’t belong in column 1."
}

test "a forced piece comes with its reason" {
  expect hint_after("CA", ["CAT"], [0, 3])
    == "Line 1’s T must go in columns 7–8. Anywhere else, it would cross a probe that doesn’t need it, or leave a gap that the tray can’t fill."
  expect hint_after("Z", ["ZOO"], [0])
    == "Line 1 has just 2 places for its Os, and one is columns 4–6. Elsewhere, each would cross a probe that doesn’t need it, or leave a gap that the tray can’t fill."
  expect hint_after("", ["OZO"], [0])
    == "Something must cover column 1 of line 1. The probes and the widths allow only the O, in columns 1–3."
}

expect hint_after("CAT", ["CAT"], [0, 3]) is none

test "a probe's need is explained by its column" {
  move = Move { id: PieceId { row: 0, index: 1 }, start: 0 }
  hint = Hint.forced(Deduction { move, reason: :probe_needs_it(0) })
  expect hint.explain(Frame.spilled([spell("XO"), spell("ON")], 6))
    == "The probe in column 1 can’t get its X unless line 1’s X goes in columns 1–3."
}

test "a reason names its own column, which needn't be where the piece starts" {
  frame = Frame.spilled([spell("ON"), spell("OX")], 6)
  move = Move { id: PieceId { row: 1, index: 1 }, start: 3 }
  expect Hint.forced(Deduction { move, reason: :probe_needs_it(4) }).explain(frame)
    == "The probe in column 5 can’t get its X unless line 2’s X goes in columns 4–6."
  expect Hint.forced(Deduction { move, reason: :only_filler(4) }).explain(frame)
    == "Something must cover column 5 of line 2. The probes and the widths allow only the X, in columns 4–6."
}
