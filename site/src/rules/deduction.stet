// Reasons as a person would, one forced piece at a time. It's given the frame and the probes'
// tickets, and never the answer, so whatever it solves can be solved without guessing or words.
import ./counting { one_item_to_spare }
import ./frame { Frame, Move, PieceId }
import ./pieces { Line, Piece, stands_in }
import ./reasons {
  Reason, can_fill, could_go, could_supply, forced_moves_are_right, has_other_filler, is_on_track,
  is_allowed, is_first_copy, is_open, is_over, leaves_fillable_gaps, other_places, other_suppliers,
}
import ./row { Row }
import ./tickets { Ticket }

part proofs/deduction

pub data Deduction { move: Move, reason: Reason }

// A place that hasn't been ruled out for a piece. Identical pieces in a row share their options.
data Option { move: Move, piece: Piece }

// All the moves that are forced right now, supposing that the pieces which are set are right.
pub fn deductions(frame: Frame, tickets: [Ticket]) -> List<Deduction> {
  claim every step in result { step.reason.holds(step.move, frame, tickets) }
  claim every lines: List<Line> {
    every step in result {
      if is_on_track(lines, frame, tickets) {
        stands_in(lines[step.move.id.row], frame.piece(step.move.id), step.move.start)
      }
    }
  } by {
    forced_moves_are_right(step.reason, step.move, lines, frame, tickets)
  }

  options = all_options(frame, tickets)
  options.filter_map(option => {
    Deduction { move: option.move, reason: try reason_for(option, options, frame, tickets) }
  })
}

fn reason_for(option: Option, options: [Option], frame: Frame, tickets: [Ticket]) -> Reason? {
  proved require options.has(option)
    and option.is_in(frame)
    and misses_none(options, frame, tickets)
  claim if result is some(reason) { reason.holds(option.move, frame, tickets) }

  (piece, start, at) = (option.piece, option.move.start, option.move.id.row)
  copies = frame.rows[at].count_loose(piece)
  places = options.count(other => other.move.id.row == at and other.piece == piece)
  if places == copies {
    proof only_place_holds(option, options, frame, tickets, copies)
    return :only_place(copies)
  }

  for column in start..start + piece.width {
    fillers = options.count(other => other.move.id.row == at and other.covers(column))
    if fillers == 1 {
      proof only_filler_holds(option, options, frame, tickets, column)
      return :only_filler(column)
    }
  }

  for ticket in tickets {
    if not option.covers(ticket.column) { continue }
    ways = options.count(other => other.piece.face == piece.face and other.covers(ticket.column))
    if ways == ticket.lacks(piece.face) {
      proof probe_needs_it_holds(option, options, frame, tickets, ticket)
      return :probe_needs_it(ticket.column)
    }
  }

  none
}

fn Option.covers(self, column: Int) -> Bool { @piece.covers(@move.start, column) }

fn all_options(frame: Frame, tickets: [Ticket]) -> List<Option> {
  claim misses_none(result, frame, tickets) and every option in result { option.is_in(frame) }

  var options = List<Option>()
  for at in 0..frame.rows.size { options.append(options_in(frame, at, tickets)) }

  options
}

fn options_in(frame: Frame, at: Int, tickets: [Ticket]) -> List<Option> {
  require 0 <= at < frame.rows.size
  claim covers_row(result, frame.rows[at], at, tickets)
    and every option in result { option.is_in(frame) }

  row = frame.rows[at]
  var options = List<Option>(), seen = List<Piece>()
  for index, piece in row.pieces {
    invariant every other in seen {
      any earlier in 0..index { row.has_in_tray(earlier, other) }
    }

    invariant every done in 0..index {
      every start in 0..row.width {
        if is_allowed(row, tickets, done, start) { offers(options, at, row.pieces[done], start) }
      }
    }

    if row.starts[index] is not none or seen.has(piece) { continue }
    seen.push(piece)
    id = PieceId { row: at, index }
    options.append(places_for(row, index, tickets)
      .map(start => Option { move: Move { id, start }, piece }))
  }

  options
}

fn places_for(row: Row, index: Int, tickets: [Ticket]) -> List<Int> {
  require 0 <= index < row.pieces.size and row.starts[index] is none
  claim every start in 0..row.width {
    if is_allowed(row, tickets, index, start) { result.has(start) }
  }

  claim every start in result { row.is_clear(start, start + row.pieces[index].width) }

  (piece, fillable) = (row.pieces[index], fillable_gaps(row, index))
  var places = List<Int>()
  for start in 0..row.width {
    invariant every done in 0..start {
      if is_allowed(row, tickets, index, done) { places.has(done) }
    }

    if not row.has_room(index, start) or not probes_allow(tickets, piece, start) { continue }
    (before, after) = (gap(row, start - 1, -1), gap(row, start + piece.width, 1))
    if fillable[before] and fillable[after] { places.push(start) }
  }

  places
}

fn probes_allow(tickets: [Ticket], piece: Piece, start: Int) -> Bool {
  tickets.all(ticket => not piece.covers(start, ticket.column) or ticket.lacks(piece.face) > 0)
}

// For each size of gap, whether some of the tray's other pieces add up to it.
fn fillable_gaps(row: Row, except: Int) -> List<Bool> {
  claim result.size == row.width + 1
  claim every size in 0..result.size {
    result[size] == can_fill(row, except, row.pieces.size, size)
  }

  var fillable = List.filled_by(row.width + 1, size => size == 0)
  for index, piece in row.pieces {
    // So far it has the sizes that the earlier pieces can make.
    invariant every size in 0..fillable.size {
      fillable[size] == can_fill(row, except, index, size)
    }

    if index == except or row.starts[index] is not none { continue }
    width = Int(piece.width)
    for size in reverse width..row.width + 1 {
      if fillable[size - width] { fillable[size] = true }
    }
  }

  fillable
}

// How many empty columns there are, going from this one in the direction of `step`.
fn gap(row: Row, from: Int, step: Int) -> Int {
  proved require step == 1 or step == -1
  claim result >= 0
  claim if step == 1 {
    row.is_clear(from, from + result) and not row.is_empty_at(from + result)
  }

  claim if step == -1 {
    row.is_clear(from - result + 1, from + 1) and not row.is_empty_at(from - result)
  }

  var column = from
  while 0 <= column < row.width and row.index_at(column) is none { column += step }

  (column - from).abs()
}
