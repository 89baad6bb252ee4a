import ./pieces { spell }
import ./reports { Verdict }
import ./samples { set_text }

// The tickets' verdicts, and whether it's solved, when the top line of CAT / OX is set like this.
fn standing(top: Str) -> (List<Verdict>, Bool) {
  puzzle = Puzzle.checked([spell("CAT"), spell("OX2")], 8, [0, 3]) else panic("it's fair")
  var frame = Frame.spilled(puzzle.lines, puzzle.width)
  set_text(edit frame, 0, 0, top)
  set_text(edit frame, 1, 0, "OX2")
  (tickets(puzzle, frame).map(ticket => ticket.verdict()), is_solved(puzzle, frame))
}

test standing {
  "C"   => ([:met, :open], false)
  "CAT" => ([:met, :met], true)
  "CTA" => ([:met, :broken], false)
}
