// Why a forced move is right: no vacancy is ever ruled out, so a move with no rivals is a vacancy.
part of reasons

spec fn spare_copies(row: Row, except: Int, count: Int, piece: Piece) -> Int {
  range_list(0, count).count(i => i != except and row.has_in_tray(i, piece))
}

proof fn spare_pieces_fill(row: Row, except: Int, count: Int, run: [Piece]) {
  require 0 <= count <= row.pieces.size
  require every piece: Piece {
    run.count_of(piece) <= spare_copies(row, except, count, piece)
  }

  claim can_fill(row, except, count, total_width(run))
  decreases count

  if count == 0 { return }

  last = count - 1
  if last != except and row.starts[last] is none and run.find(row.pieces[last]) is some(at) {
    spare_pieces_fill(row, except, last, run.without(at))
  } else {
    spare_pieces_fill(row, except, last, run)
  }
}

// Without the piece for one vacancy, the tray can still fill any run of the others.
proof fn vacant_run_can_be_filled(
  row: Row,
  line: [Piece],
  index: Int,
  start: Int,
  first: Int,
  end: Int,
) {
  require row.is_part_of(line)
    and is_first_copy(row, index)
    and is_vacancy(row, line, row.pieces[index], start)
  require 0 <= first <= end <= line.size and row.is_clear(edge(line, first), edge(line, end))
  require start < edge(line, first) or start >= edge(line, end)
  claim can_fill(row, index, row.pieces.size, edge(line, end) - edge(line, first))

  (run, from, to) = (line[first..end], edge(line, first), edge(line, end))
  stands_alone(line, row.pieces[index], start, start)
  prove total_width(run) == to - from
  if end < line.size { edges_rise(line, end, line.size) }
  prove every piece: Piece {
    run.count_of(piece) <= spare_copies(row, index, row.pieces.size, piece)
  } by {
    copies_by_column(line, piece, first, end)
    count_same(
      range_list(from, to),
      place => stands_in(line, piece, place),
      place => is_vacancy(row, line, piece, place),
    )
    counting.count_apart(row.width, from, to, start, place => is_vacancy(row, line, piece, place))
    tray_matches_vacancies(row, line, piece)
    count_differs_at(
      range_list(0, row.pieces.size),
      index,
      i => row.has_in_tray(i, piece),
      i => i != index and row.has_in_tray(i, piece),
    )
  }

  spare_pieces_fill(row, index, row.pieces.size, run)
}

// A gap ends at right pieces, so what's left on each side of a vacancy is a run of other vacancies.
proof fn gap_can_be_filled(row: Row, line: [Piece], index: Int, start: Int, left: Int, right: Int) {
  require row.is_part_of(line)
    and is_first_copy(row, index)
    and is_vacancy(row, line, row.pieces[index], start)
  require 0 <= left <= start
    and start + row.pieces[index].width <= right <= row.width
    and row.is_gap(left, right)
  claim can_fill(row, index, row.pieces.size, start - left)
  claim can_fill(row, index, row.pieces.size, right - (start + row.pieces[index].width))

  stands_alone(line, row.pieces[index], start, start)
  (first, at, last) =
    (index_under(line, left), index_under(line, start), index_under(line, right - 1))
  prove edge(line, first) == left by {
    filled_wholly_or_not(row, line, line[first], edge(line, first))
    prove row.is_empty_at(left)
  }

  prove edge(line, last + 1) == right by {
    filled_wholly_or_not(row, line, line[last], edge(line, last))
  }

  vacant_run_can_be_filled(row, line, index, start, first, at)
  vacant_run_can_be_filled(row, line, index, start, at + 1, last + 1)
}

spec fn owes(lines: [Line], frame: Frame, at: Int, column: Int, face: Char) -> Bool {
  0 <= at < min(lines.size, frame.rows.size)
    and face_under(lines[at], column) == face
    and not frame.rows[at].is_filled_at(column)
}

// A probe lacks a face once for each line that has yet to set it there.
proof fn lacks_what_is_owed(lines: [Line], frame: Frame, count: Int, column: Int, face: Char) {
  require frame.is_part_of(lines) and 0 <= count <= lines.size
  claim face_count(lines[..count], column, face)
      - frame.rows[..count].count(row => row.has_face(column, face))
    == range_list(0, count).count(at => owes(lines, frame, at, column, face))
  decreases count

  if count > 0 {
    lacks_what_is_owed(lines, frame, count - 1, column, face)
    set_faces_are_the_lines(frame.rows[count - 1], lines[count - 1], column)
  }
}

proof fn vacancy_is_not_ruled_out(
  lines: [Line],
  frame: Frame,
  tickets: [Ticket],
  at: Int,
  piece: Piece,
  start: Int,
) {
  require is_on_track(lines, frame, tickets) and 0 <= at < lines.size
  require is_vacancy(frame.rows[at], lines[at], piece, start)
  claim 0 <= start < frame.rows[at].width and could_go(frame.rows[at], tickets, piece, start)

  (row, line) = (frame.rows[at], lines[at])
  stands_alone(line, piece, start, start)
  filled_wholly_or_not(row, line, piece, start)
  prove every ticket in tickets {
    if is_over(piece, start, ticket.column) { ticket.lacks(piece.face) > 0 }
  } by {
    probe_meets_piece(line, piece, start, ticket.column)
    lacks_what_is_owed(lines, frame, lines.size, ticket.column, piece.face)
    prove owes(lines, frame, range_list(0, lines.size)[at], ticket.column, piece.face)
  }

  tray_matches_vacancies(row, line, piece)
  counting.count_apart(row.width, 0, 0, start, place => is_vacancy(row, line, piece, place))
  indexes = range_list(0, row.pieces.size)
  if indexes.find_where(i => row.has_in_tray(i, piece)) is some(index) {
    vacancy_leaves_fillable_gaps(row, line, index, start)
  }
}

proof fn vacancy_leaves_fillable_gaps(row: Row, line: [Piece], index: Int, start: Int) {
  require row.is_part_of(line)
    and is_first_copy(row, index)
    and is_vacancy(row, line, row.pieces[index], start)
  claim leaves_fillable_gaps(row, index, start, start + row.pieces[index].width)

  end = start + row.pieces[index].width
  prove every left in 0..=start {
    every right in end..=row.width {
      if row.is_gap(left, right) {
        can_fill(row, index, row.pieces.size, start - left)
          and can_fill(row, index, row.pieces.size, right - end)
      }
    }
  } by {
    gap_can_be_filled(row, line, index, start, left, right)
  }
}

// The answer's piece for an empty column is one of those that could go there.
proof fn empty_column_has_a_filler(
  lines: [Line],
  frame: Frame,
  tickets: [Ticket],
  at: Int,
  column: Int,
) {
  require is_on_track(lines, frame, tickets)
    and 0 <= at < lines.size
    and frame.rows[at].is_empty_at(column)

  spec piece = lines[at][index_under(lines[at], column)]
  spec start = edge(lines[at], index_under(lines[at], column))
  claim 0 <= start < frame.rows[at].width and could_go(frame.rows[at], tickets, piece, start)
  claim stands_in(lines[at], piece, start)
    and is_over(piece, start, column)
    and face_under(lines[at], column) == piece.face

  vacancy_is_not_ruled_out(lines, frame, tickets, at, piece, start)
  probe_meets_piece(lines[at], piece, start, column)
}

proof fn only_place_is_right(
  move: Move,
  copies: Int,
  lines: [Line],
  frame: Frame,
  tickets: [Ticket],
) {
  require is_on_track(lines, frame, tickets)
    and Reason.only_place(copies).holds(move, frame, tickets)
  claim stands_in(lines[move.id.row], frame.piece(move.id), move.start)

  (row, line, piece) = (frame.rows[move.id.row], lines[move.id.row], frame.piece(move.id))
  if stands_in(line, piece, move.start) { return }
  tray_matches_vacancies(row, line, piece)
  prove every place in 0..row.width {
    if is_vacancy(row, line, piece, place) { could_go(row, tickets, piece, place) }
  } by {
    vacancy_is_not_ruled_out(lines, frame, tickets, move.id.row, piece, place)
  }

  // Were the move wrong, the vacancies alone would be enough other places for all the copies.
  counting.count_at_most(
    row.width,
    place => is_vacancy(row, line, piece, place),
    place => place != move.start and could_go(row, tickets, piece, place),
  )
}

proof fn probe_needs_it_is_right(
  move: Move,
  column: Int,
  lines: [Line],
  frame: Frame,
  tickets: [Ticket],
) {
  require is_on_track(lines, frame, tickets)
    and Reason.probe_needs_it(column).holds(move, frame, tickets)
  claim stands_in(lines[move.id.row], frame.piece(move.id), move.start)

  piece = frame.piece(move.id)
  if stands_in(lines[move.id.row], piece, move.start) { return }
  lacks_what_is_owed(lines, frame, lines.size, column, piece.face)
  prove every at in 0..lines.size {
    if owes(lines, frame, at, column, piece.face) {
      could_supply(frame, tickets, move, piece, column, at)
    }
  } by {
    empty_column_has_a_filler(lines, frame, tickets, at, column)
  }

  counting.count_at_most(
    lines.size,
    at => owes(lines, frame, at, column, piece.face),
    at => could_supply(frame, tickets, move, piece, column, at),
  )
}

// If a place in the answer has an empty column, then it's all empty, and its piece is in the tray.
pub proof fn missing_piece_is_in_tray(
  lines: [Line],
  frame: Frame,
  at: Int,
  piece: Piece,
  start: Int,
  column: Int,
) {
  require frame.is_part_of(lines) and 0 <= at < lines.size and frame.rows[at].is_empty_at(column)
  require stands_in(lines[at], piece, start) and is_over(piece, start, column)
  claim frame.rows[at].is_clear(start, start + piece.width)
  claim any index in 0..frame.rows[at].pieces.size { frame.rows[at].has_in_tray(index, piece) }

  vacancy_is_not_ruled_out(lines, frame, [], at, piece, start)
}
