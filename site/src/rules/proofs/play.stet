// Why the tickets and the press always agree, and why hints never run out.
part of play

proof fn face_count_of_part(frame: Frame, lines: [Line]) {
  require frame.is_part_of(lines)
  claim every column: Int {
    every face: Char {
      frame.face_count(column, face) <= face_count(lines, column, face)
        and (not frame.has_empty_trays()
          or frame.face_count(column, face) == face_count(lines, column, face))
    }
  } by {
    face_count_of_top(frame, lines, lines.size, column, face)
  }
}

proof fn face_count_of_top(frame: Frame, lines: [Line], count: Int, column: Int, face: Char) {
  require frame.is_part_of(lines) and 0 <= count <= lines.size

  spec set = frame.rows[..count].count(row => row.has_face(column, face))
  claim set <= face_count(lines[..count], column, face)
  claim if frame.has_empty_trays() { set == face_count(lines[..count], column, face) }

  decreases count

  if count > 0 {
    face_count_of_top(frame, lines, count - 1, column, face)
    set_faces_are_the_lines(frame.rows[count - 1], lines[count - 1], column)
  }
}

proof fn no_strays_is_the_answer(puzzle: Puzzle, frame: Frame, lines: List<Line>) {
  require frame.is_for(puzzle.lines) and frame.has_empty_trays() and frame.is_part_of(lines)
  require every column in puzzle.probes {
    every face: Char {
      frame.face_count(column, face) <= face_count(puzzle.lines, column, face)
    }
  }

  claim lines == puzzle.lines

  face_count_of_part(frame, lines)
  no_strays_is_an_answer(lines, puzzle.lines, puzzle.probes)
}

proof fn right_pieces_break_no_ticket(puzzle: Puzzle, frame: Frame, shown: [Ticket]) {
  require frame.is_part_of(puzzle.lines) and are_tickets(shown, puzzle, frame)
  claim every ticket in shown {
    ticket.verdict() != :broken and (not frame.has_empty_trays() or ticket.verdict() == :met)
  } by {
    face_count_of_part(frame, puzzle.lines)
    verdict_follows_counts(ticket, puzzle.lines, frame)
  }
}

proof fn a_misprint_breaks_a_ticket(
  puzzle: Puzzle,
  frame: Frame,
  lines: List<Line>,
  shown: [Ticket],
) {
  require frame.is_for(puzzle.lines) and frame.has_empty_trays() and frame.is_part_of(lines)
  require are_tickets(shown, puzzle, frame)
  claim lines == puzzle.lines or any ticket in shown { ticket.verdict() == :broken }

  if every ticket in shown { ticket.verdict() != :broken } {
    // A ticket that isn't red has no face too often.
    prove every at, column in puzzle.probes {
      every face: Char {
        frame.face_count(column, face) <= face_count(puzzle.lines, column, face)
      }
    } by {
      verdict_follows_counts(shown[at], puzzle.lines, frame)
    }

    no_strays_is_the_answer(puzzle, frame, lines)
  }
}

spec fn can_take(step: Step, frame: Frame) -> Bool {
  row = frame.rows.get(step.row) else return false
  row.is_clear(step.start, step.start + step.piece.width)
    and any index in 0..row.pieces.size { row.has_in_tray(index, step.piece) }
}

proof fn no_step_left_means_full(steps: [Step], end: Frame, frame: Frame, lines: [Line]) {
  require frame.is_part_of(lines) and end.has_empty_trays() and leads_to(steps, end, lines)
  require every step in steps { not can_take(step, frame) }
  claim frame.has_empty_trays()

  prove every at, row in frame.rows { row.has_empty_tray() } by {
    full_when_tray_is_empty(row)
    prove every column in 0..row.width { row.is_filled_at(column) } by {
      if row.is_empty_at(column) { a_step_fills(steps, end, frame, lines, at, column) }
    }
  }
}

// The solution ends with this column filled, and the step that filled it can still be taken.
proof fn a_step_fills(
  steps: [Step],
  end: Frame,
  frame: Frame,
  lines: [Line],
  at: Int,
  column: Int,
) {
  require frame.is_part_of(lines) and end.has_empty_trays() and leads_to(steps, end, lines)
  require 0 <= at < frame.rows.size and frame.rows[at].is_empty_at(column)
  claim any step in steps { can_take(step, frame) }

  full = end.rows[at]
  full_when_tray_is_empty(full)
  if full.index_at(column) is some(index) and full.starts[index] is some(start) {
    prove end.has_made(Move { id: PieceId { row: at, index }, start })
    missing_piece_is_in_tray(lines, frame, at, full.pieces[index], start, column)
  }
}
