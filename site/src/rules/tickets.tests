import ./pieces { spell }
import ./samples { set_text }

fn headline() -> List<Line> { [spell("OX2"), spell("2AX"), spell("OAT"), spell("CAT")] }

expect faces_named(headline(), 0) == ['C', 'O', 'O', ' ']
expect faces_named(headline().reversed(), 0) == ['C', 'O', 'O', ' ']

test "each piece crosses off one mark, and a piece too many is a stray" {
  var frame = Frame.spilled(headline(), 8)
  set_text(edit frame, 0, 0, "2")
  set_text(edit frame, 2, 0, "O")
  so_far = ticket_for(headline(), 0, frame)
  expect so_far.marks.map(mark => mark.is_met) == [false, true, false, true]
  expect so_far.lacks('O') == 1 and so_far.verdict() == :open

  set_text(edit frame, 1, 0, "2")
  expect ticket_for(headline(), 0, frame).strays == [' ']
  expect ticket_for(headline(), 0, frame).verdict() == :broken

  set_text(edit frame, 0, 0, "O")
  set_text(edit frame, 3, 0, "C")
  expect ticket_for(headline(), 0, frame).verdict() == :met
}
