import ./pieces { spell }
import ./samples { set_text }
import ./tickets { Verdict }

// The tickets' verdicts, and whether it's solved, when the top line of CAT / OX is set like this.
fn standing(top: Str) -> (List<Verdict>, Bool) {
  puzzle = Puzzle.checked([spell("CAT"), spell("OX2")], 8, [0, 3]) else panic("it's fair")
  var frame = Frame.spilled(puzzle.lines, puzzle.width)
  set_text(edit frame, 0, 0, top)
  set_text(edit frame, 1, 0, "OX2")
  (tickets(puzzle, frame).map(ticket => ticket.verdict()), is_solved(puzzle, frame))
}

test standing {
  "C"   => ([:met, :open], false)
  "CAT" => ([:met, :met], true)
  "CTA" => ([:met, :broken], false)
}

// This is Late Final No. 619, where the hints once ran out with 25 pieces to set.
test "hints still lead to the answer after a right piece is set early" {
  lines = ["1PANIC3AS3", "4LOBSTER4", "4INFLATES3", "3THE2NAVY", "IN2A3HUFF!1"].map(spell)
  probes: List<Int> = [0, 1, 4, 5, 6, 10, 12, 14, 16, 18, 19, 20, 22, 23]
  puzzle = Puzzle.checked(lines, 24, probes) else panic("it's fair")
  var frame = Frame.spilled(lines, 24), rescues = List<Text>()
  set_text(edit frame, 0, 6, "N")
  for _ in 0..frame.loose_count() {
    given = hint_with_fallback(puzzle, frame) else panic("the hints ran out")
    if hint_from_frame(lines, frame, tickets(puzzle, frame)) is none {
      rescues.push(given.explain(frame))
    }

    frame.set(given.move() else panic("there are no notes"))
  }

  expect is_solved(puzzle, frame)

  // Line 1 has an I too, but there it would leave more narrow gaps than the tray can fill.
  expect rescues == ["The probe in column 5 can’t get its I unless line 3’s I goes in column 5."]
}
