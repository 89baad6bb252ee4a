// Reasons as a person would, one forced piece at a time. It's given the frame and the probes'
// reports, and never the answer, so whatever it solves can be solved without guessing or words.
import ./frame { Frame, Move, PieceId }
import ./pieces { Piece }
import ./reports { Report }
import ./row { Row }

pub type Reason = only_place(copies: Int) | only_filler(column: Int) | probe_needs_it(column: Int)
pub data Deduction { move: Move, reason: Reason }

// A place that hasn't been ruled out for a piece. Identical pieces in a row share their options.
data Option { move: Move, piece: Piece }

// All the moves that are forced right now, supposing that the pieces which are set are right.
pub fn deductions(frame: Frame, reports: [Report]) -> List<Deduction> {
  var options = List<Option>()
  for at, row in frame.rows { options.append(options_in(row, at, reports)) }

  options.filter_map(option => {
    Deduction { move: option.move, reason: try reason_for(option, options, frame, reports) }
  })
}

fn reason_for(option: Option, options: [Option], frame: Frame, reports: [Report]) -> Reason? {
  (piece, start, at) = (option.piece, option.move.start, option.move.id.row)
  row = frame.rows[at]
  copies = row.loose().count(index => row.pieces[index] == piece)
  places = options.count(other => other.move.id.row == at and other.piece == piece)
  if places == copies { return :only_place(copies) }

  for column in start..start + piece.width {
    fillers = options.count(other => other.move.id.row == at and other.covers(column))
    if fillers == 1 { return :only_filler(column) }
  }

  for report in reports {
    if not option.covers(report.column) { continue }
    ways = options.count(other => other.piece.face == piece.face and other.covers(report.column))
    if ways == report.lacks(piece.face) { return :probe_needs_it(report.column) }
  }

  none
}

fn Option.covers(self, column: Int) -> Bool { @piece.covers(@move.start, column) }

fn options_in(row: Row, at: Int, reports: [Report]) -> List<Option> {
  var options = List<Option>(), seen = List<Piece>()
  for index in row.loose() {
    piece = row.pieces[index]
    if seen.has(piece) { continue }
    seen.push(piece)
    fillable = fillable_gaps(row, index)
    for start in 0..row.width {
      if not row.has_room(index, start) or not probes_allow(reports, piece, start) { continue }
      if fillable[gap(row, start - 1, -1)] and fillable[gap(row, start + piece.width, 1)] {
        options.push(Option { move: Move { id: PieceId { row: at, index }, start }, piece })
      }
    }
  }

  options
}

fn probes_allow(reports: [Report], piece: Piece, start: Int) -> Bool {
  reports.all(report => not piece.covers(start, report.column) or report.lacks(piece.face) > 0)
}

// For each size of gap, whether some of the tray's other pieces add up to it.
fn fillable_gaps(row: Row, except: Int) -> List<Bool> {
  var fillable = List.filled_by(row.width + 1, size => size == 0)
  for index in row.loose() {
    if index == except { continue }
    width = Int(row.pieces[index].width)
    for size in reverse width..=row.width {
      if fillable[size - width] { fillable[size] = true }
    }
  }

  fillable
}

// How many empty columns there are, going from this one in the direction of `step`.
fn gap(row: Row, from: Int, step: Int) -> Int {
  var column = from
  while 0 <= column < row.width and row.index_at(column) is none { column += step }

  (column - from).abs()
}
