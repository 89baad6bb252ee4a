// What each reason for a move means. This says nothing of how deduction finds one.
import ./answers { face_count }
import ./counting { count_by_index }
import ./frame { Frame, Move }
import ./pieces { Line, Piece, face_under, probe_meets_piece, stands_in, total_width }
import ./row { Row, set_faces_are_the_lines }
import ./tickets { Ticket }

part proofs/vacancies
part proofs/reasons

pub type Reason = only_place(copies: Int) | only_filler(column: Int) | probe_needs_it(column: Int)

// The move takes a piece from its tray to empty columns, and the reason is true of it.
pub spec fn Reason.holds(self, move: Move, frame: Frame, tickets: [Ticket]) -> Bool {
  if not is_open(move, frame) { return false }
  (row, piece, start) = (frame.rows[move.id.row], frame.piece(move.id), move.start)
  match self {
    // The tray has this many copies, and too few other places for them.
    :only_place(copies) =>
      copies == row.copies_in_tray(piece) and other_places(row, tickets, piece, start) < copies
    // The piece covers this column, and nothing else could.
    :only_filler(column) =>
      is_over(piece, start, column) and not has_other_filler(row, tickets, piece, start, column)
    // The piece crosses a probe in this column, which can't otherwise get all that it lacks.
    :probe_needs_it(column) => is_over(piece, start, column) and any ticket in tickets {
      ticket.column == column
        and other_suppliers(frame, tickets, move, piece, column) < ticket.lacks(piece.face)
    }
  }
}

// If the pieces that are set are right, then any move that has a true reason is the answer's move.
pub proof fn forced_moves_are_right(
  reason: Reason,
  move: Move,
  lines: [Line],
  frame: Frame,
  tickets: [Ticket],
) {
  require is_on_track(lines, frame, tickets) and reason.holds(move, frame, tickets)
  claim stands_in(lines[move.id.row], frame.piece(move.id), move.start)

  match reason {
    :only_place(copies) => only_place_is_right(move, copies, lines, frame, tickets)
    :only_filler(column) => empty_column_has_a_filler(lines, frame, tickets, move.id.row, column)
    :probe_needs_it(column) => probe_needs_it_is_right(move, column, lines, frame, tickets)
  }
}

// The frame holds only right pieces, and the tickets are true.
pub spec fn is_on_track(lines: [Line], frame: Frame, tickets: [Ticket]) -> Bool {
  frame.is_part_of(lines) and every ticket in tickets { ticket.is_true_of(lines, frame) }
}

pub spec fn is_open(move: Move, frame: Frame) -> Bool {
  frame.has(move.id)
    and frame.start(move.id) is none
    and frame.rows[move.id.row].is_clear(move.start, move.start + frame.piece(move.id).width)
}

pub spec fn is_over(piece: Piece, start: Int, column: Int) -> Bool {
  start <= column < start + piece.width
}

pub spec fn other_places(row: Row, tickets: [Ticket], piece: Piece, start: Int) -> Int {
  range_list(0, row.width).count(place => place != start and could_go(row, tickets, piece, place))
}

pub spec fn has_other_filler(
  row: Row,
  tickets: [Ticket],
  piece: Piece,
  start: Int,
  column: Int,
) -> Bool {
  any other: Piece {
    any place in 0..row.width {
      could_go(row, tickets, other, place)
        and is_over(other, place, column)
        and (other != piece or place != start)
    }
  }
}

// How many lines could put the piece's face in this column, by some other move than this one.
pub spec fn other_suppliers(
  frame: Frame,
  tickets: [Ticket],
  move: Move,
  piece: Piece,
  column: Int,
) -> Int {
  range_list(0, frame.rows.size).count(at => could_supply(frame, tickets, move, piece, column, at))
}

pub spec fn could_supply(
  frame: Frame,
  tickets: [Ticket],
  move: Move,
  piece: Piece,
  column: Int,
  at: Int,
) -> Bool {
  0 <= at < frame.rows.size and any other: Piece {
    any place in 0..frame.rows[at].width {
      could_go(frame.rows[at], tickets, other, place)
        and other.face == piece.face
        and is_over(other, place, column)
        and (at != move.id.row or other != piece or place != move.start)
    }
  }
}

// The tray has such a piece, and nothing rules out this place for it.
pub spec fn could_go(row: Row, tickets: [Ticket], piece: Piece, start: Int) -> Bool {
  opaque

  any index in 0..row.pieces.size {
    row.pieces[index] == piece and is_allowed(row, tickets, index, start)
  }
}

// It has room, crosses no probe that doesn't need it, and leaves no gap that the tray can't fill.
// The first of the tray's identical pieces stands for them all.
pub spec fn is_allowed(row: Row, tickets: [Ticket], index: Int, start: Int) -> Bool {
  if not is_first_copy(row, index) { return false }
  piece = row.pieces[index]
  row.is_clear(start, start + piece.width)
    and (every ticket in tickets {
      not is_over(piece, start, ticket.column) or ticket.lacks(piece.face) > 0
    })
    and leaves_fillable_gaps(row, index, start, start + piece.width)
}

pub spec fn is_first_copy(row: Row, index: Int) -> Bool {
  0 <= index < row.pieces.size
    and row.starts[index] is none
    and every earlier in 0..index { not row.has_in_tray(earlier, row.pieces[index]) }
}

pub spec fn leaves_fillable_gaps(row: Row, index: Int, start: Int, end: Int) -> Bool {
  opaque

  every left in 0..=start {
    every right in end..=row.width {
      if row.is_gap(left, right) {
        can_fill(row, index, row.pieces.size, start - left)
          and can_fill(row, index, row.pieces.size, right - end)
      }
    }
  }
}

// Some of the first `count` pieces, all in the tray and none of them `except`, add up to this size.
pub spec fn can_fill(row: Row, except: Int, count: Int, size: Int) -> Bool {
  require 0 <= count <= row.pieces.size
  claim if result { size >= 0 }
  decreases count

  if count == 0 { return size == 0 }
  last = count - 1
  can_fill(row, except, last, size)
    or (last != except
      and row.starts[last] is none
      and can_fill(row, except, last, size - row.pieces[last].width))
}
