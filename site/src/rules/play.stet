// A puzzle and the player's frame together: what the tickets say, and whether it's solved.
import ./answers { face_count, has_no_strays, is_answer, no_strays_is_an_answer, uses_same_pieces }
import ./deduction { Deduction, deductions }
import ./frame { Frame, Move, PieceId, spilled_pieces_add_up }
import ./hints { Hint, hint_from_frame }
import ./pieces { Line, stands_in }
import ./reasons { is_open, missing_piece_is_in_tray }
import ./puzzle { Puzzle }
import ./row { full_when_tray_is_empty, set_faces_are_the_lines }
import ./solution { Step, can_be_deduced, leads_to, solve }
import ./tickets { Ticket, ticket_for, verdict_follows_counts }

part proofs/play

// Whether the frame has this puzzle's trays, wherever their pieces are now.
pub fn belong_together(puzzle: Puzzle, frame: Frame) -> Bool {
  claim if result { frame.is_for(puzzle.lines) }

  var cleared = copy frame
  cleared.clear()
  cleared == Frame.spilled(puzzle.lines, puzzle.width)
}

pub fn is_solved(puzzle: Puzzle, frame: Frame) -> Bool {
  claim if frame.is_for(puzzle.lines) { result == is_finished(puzzle, frame) }

  proof if frame.is_for(puzzle.lines) { spilled_pieces_add_up(frame, puzzle.lines) }
  lines = frame.lines() else return false
  proof if is_finished(puzzle, frame) {
    face_count_of_part(frame, puzzle.lines)
    no_strays_is_the_answer(puzzle, frame, lines)
  }

  puzzle.accepts(lines)
}

// Every piece is set, where the answer has such a piece.
pub spec fn is_finished(puzzle: Puzzle, frame: Frame) -> Bool {
  frame.has_empty_trays() and frame.is_part_of(puzzle.lines)
}

pub fn tickets(puzzle: Puzzle, frame: Frame) -> List<Ticket> {
  claim are_tickets(result, puzzle, frame)
  claim every ticket in result { ticket.is_sorted() }

  // Right pieces never turn a ticket red.
  claim if frame.is_part_of(puzzle.lines) {
    every ticket in result { ticket.verdict() != :broken }
  } by {
    right_pieces_break_no_ticket(puzzle, frame, result)
  }

  puzzle.probes.map(column => ticket_for(puzzle.lines, column, frame))
}

// There's a true ticket for each of the puzzle's probes.
pub spec fn are_tickets(shown: [Ticket], puzzle: Puzzle, frame: Frame) -> Bool {
  shown.size == puzzle.probes.size and every at in 0..shown.size {
    shown[at].column == puzzle.probes[at] and shown[at].is_true_of(puzzle.lines, frame)
  }
}

// The Print button goes by the count of loose pieces, and the press by whether it can read the
// lines.
pub proof fn empty_trays_can_be_printed(puzzle: Puzzle, frame: Frame) {
  require frame.is_for(puzzle.lines)
  claim (frame.loose_count() == 0) == (frame.lines() is not none)

  spilled_pieces_add_up(frame, puzzle.lines)
}

// With the trays empty, all the tickets are green if it's solved, and otherwise one is red.
pub proof fn tickets_agree_with_the_press(puzzle: Puzzle, frame: Frame) {
  require frame.is_for(puzzle.lines) and frame.has_empty_trays()
  claim is_solved(puzzle, frame)
    == every ticket in tickets(puzzle, frame) { ticket.verdict() == :met }
  claim is_solved(puzzle, frame)
    or any ticket in tickets(puzzle, frame) { ticket.verdict() == :broken }

  spilled_pieces_add_up(frame, puzzle.lines)
  if is_solved(puzzle, frame) {
    right_pieces_break_no_ticket(puzzle, frame, tickets(puzzle, frame))
  } else if frame.lines() is some(lines) {
    a_misprint_breaks_a_ticket(puzzle, frame, lines, tickets(puzzle, frame))
  }
}

// The hint from the frame, or where that has none, the solver's next step.
pub fn hint_with_fallback(puzzle: Puzzle, frame: Frame) -> Hint? {
  spec lines = puzzle.lines

  // It goes by the pieces alone.
  claim result is not some(:wrong_note(_))

  // A wrong piece is pointed out whenever there is one, and a right piece never is.
  claim if frame.is_for(lines) {
    (result is some(:misplaced(_))) == not frame.is_part_of(lines)
  }

  claim if frame.is_for(lines) and result is some(:misplaced(move)) {
    frame.has_made(move) and not stands_in(lines[move.id.row], frame.piece(move.id), move.start)
  }

  // Any other hint takes a piece from its tray to where the answer has it, and disturbs nothing.
  claim if frame.is_for(lines) and result is some(:forced(step)) {
    is_open(step.move, frame)
      and stands_in(lines[step.move.id.row], frame.piece(step.move.id), step.move.start)
  }

  // Its reason is true of the frame as it stands, unless nothing is forced there.
  claim if result is some(:forced(step)) {
    step.reason.holds(step.move, frame, tickets(puzzle, frame))
      or deductions(frame, tickets(puzzle, frame)).is_empty()
  }

  // Whatever the player has set, there's a hint until it's solved.
  claim if frame.is_for(lines) and can_be_deduced(lines, puzzle.width, puzzle.probes) {
    result is not none or is_finished(puzzle, frame)
  }

  if hint_from_frame(puzzle.lines, frame, tickets(puzzle, frame)) is some(found) { return found }

  // A right piece that's set early can split a gap, and so hide that the tray can't fill all of it.
  // The first step of the solution that's still to take is forced by pieces that are set even so.
  steps = try solve(puzzle.lines, puzzle.width, puzzle.probes)
  for step in steps {
    if still_to_take(step, frame) is some(next) { return :forced(next) }
  }

  prove every end: Frame {
    if frame.is_part_of(lines) and end.has_empty_trays() and leads_to(steps, end, lines) {
      frame.has_empty_trays()
    }
  } by {
    no_step_left_means_full(steps, end, frame, lines)
  }

  none
}

fn still_to_take(step: Step, frame: Frame) -> Deduction? {
  claim (result is not none) == can_take(step, frame)
  claim if result is some(next) {
    is_open(next.move, frame)
      and step == Step {
        row: next.move.id.row,
        piece: frame.piece(next.move.id),
        start: next.move.start,
        reason: next.reason,
      }
  }

  row = frame.rows[step.row]
  index = try row.find_loose(step.piece)
  if not row.has_room(index, step.start) { return none }
  move = Move { id: PieceId { row: step.row, index }, start: step.start }
  Deduction { move, reason: step.reason }
}
