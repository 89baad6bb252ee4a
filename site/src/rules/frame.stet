// The whole frame, as the player has it.
import json { Json }
import ./pieces { Line, Piece }
import ./row { Row }

pub data PieceId { row: Int, index: Int }
pub data Move { id: PieceId, start: Int }
PieceId is Json
Move is Json

pub type Frame { pub readonly rows: List<Row> }

pub fn Frame.spilled(lines: [Line], width: Int) -> Frame {
  claim result.rows.size == lines.size
  claim every at in 0..lines.size { is_permutation(result.rows[at].pieces, lines[at]) }

  Frame { rows: lines.map(line => Row.spilled(line, width)) }
}

pub fn Frame.piece(self, id: PieceId) -> Piece { @rows[id.row].pieces[id.index] }

pub fn Frame.start(self, id: PieceId) -> Int? { @rows[id.row].starts[id.index] }

pub fn Frame.fits(self, move: Move) -> Bool {
  0 <= move.id.row < @rows.size and @rows[move.id.row].fits(move.id.index, move.start)
}

pub fn Frame.set(edit self, move: Move) { @rows[move.id.row].set(move.id.index, move.start) }

pub fn Frame.lift(edit self, id: PieceId) { @rows[id.row].lift(id.index) }

pub fn Frame.clear(edit self) {
  for move in @moves() { @lift(move.id) }
}

// A move for each piece that's set.
pub fn Frame.moves(self) -> List<Move> {
  var moves = List<Move>()
  for at, row in @rows {
    for index, place in row.starts {
      if place is some(start) { moves.push(Move { id: PieceId { row: at, index }, start }) }
    }
  }

  moves
}

pub fn Frame.is_empty(self) -> Bool { @moves().is_empty() }

pub fn Frame.loose_count(self) -> Int { @rows.sum(row => row.starts.count(start => start is none)) }

// The faces that are set in a column, from top to bottom.
pub fn Frame.faces_in(self, column: Int) -> List<Char> {
  @rows.filter_map(row => row.index_at(column).map(index => row.pieces[index].face))
}

// The lines as they would print, or none while any has a gap.
pub fn Frame.lines(self) -> List<Line>? {
  var lines = List<Line>()
  for row in @rows { lines.push(try row.line()) }

  lines
}
