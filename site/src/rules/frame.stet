// The whole frame, as the player has it.
import json { Json }
import ./pieces { Line, Piece, order_keeps_width, stands_in, total_width }
import ./row { Row }

pub data PieceId { row: Int, index: Int }
pub data Move { id: PieceId, start: Int }
PieceId is Json
Move is Json

pub type Frame { pub readonly rows: List<Row> }

pub fn Frame.spilled(lines: [Line], width: Int) -> Frame {
  claim result.rows.size == lines.size
  claim every at in 0..lines.size { is_permutation(result.rows[at].pieces, lines[at]) }
  claim if every line in lines { total_width(line) == width } { result.is_for(lines) }
  claim result.has_nothing_set()

  Frame { rows: lines.map(line => Row.spilled(line, width)) }
}

// Saved moves are played again, so even damaged ones can't break the frame's rules.
pub fn Frame.restored(lines: [Line], width: Int, moves: [Move]) -> Frame {
  claim if every line in lines { total_width(line) == width } { result.is_for(lines) }
  claim result.has_same_pieces(Frame.spilled(lines, width))

  // A frame's own moves bring back just that frame.
  claim every saved: Frame {
    if saved.has_same_pieces(Frame.spilled(lines, width)) and saved.has_made_just(moves) {
      result == saved
    }
  } by {
    same_moves_make_the_same_frame(result, saved)
  }

  var frame = Frame.spilled(lines, width)
  spec spilled = frame
  for done, move in moves {
    invariant every saved: Frame {
      if saved.has_same_pieces(spilled) and saved.has_made_just(moves) {
        frame.has_made_just(moves[..done])
      }
    }

    if frame.fits(move) { frame.set(move) }
  }

  frame
}

pub fn Frame.piece(self, id: PieceId) -> Piece { @rows[id.row].pieces[id.index] }

pub fn Frame.start(self, id: PieceId) -> Int? { @rows[id.row].starts[id.index] }

pub fn Frame.fits(self, move: Move) -> Bool {
  // Any piece may go anywhere inside its own line.
  claim result
    == (@has(move.id)
      and move.start >= 0
      and move.start + @piece(move.id).width <= @rows[move.id.row].width)

  0 <= move.id.row < @rows.size and @rows[move.id.row].fits(move.id.index, move.start)
}

pub fn Frame.set(edit self, move: Move) {
  claim @has_same_pieces(old self) and @start(move.id) == move.start

  // The pieces that it lands on go back to their tray, and no others move.
  claim every other: PieceId {
    if @has(other) and other != move.id {
      @start(other)
        == (if (old self).lands_on(move, other) { none } else { (old self).start(other) })
    }
  }

  @rows[move.id.row].set(move.id.index, move.start)
}

pub fn Frame.lift(edit self, id: PieceId) {
  claim @has_same_pieces(old self) and @start(id) is none
  claim every other: PieceId {
    if @has(other) and other != id { @start(other) == (old self).start(other) }
  }

  @rows[id.row].lift(id.index)
}

pub fn Frame.clear(edit self) {
  claim @has_same_pieces(old self) and @has_nothing_set()

  moves = @moves()
  for done, move in moves {
    invariant every left: Move {
      if @has_made(left) { moves[done..].has(left) }
    }

    @lift(move.id)
  }
}

// A move for each piece that's set.
pub fn Frame.moves(self) -> List<Move> {
  claim @has_made_just(result)

  var moves = List<Move>()
  for at, row in @rows {
    for index, place in row.starts {
      if place is some(start) { moves.push(Move { id: PieceId { row: at, index }, start }) }
    }
  }

  moves
}

pub fn Frame.is_empty(self) -> Bool { @moves().is_empty() }

pub fn Frame.loose_count(self) -> Int {
  claim result >= 0 and (result == 0) == @has_empty_trays()

  @rows.sum(row => row.starts.count(start => start is none))
}

// The faces that are set in a column, from top to bottom.
pub fn Frame.faces_in(self, column: Int) -> List<Char> {
  claim every face: Char { result.count_of(face) == @face_count(column, face) }

  @rows.filter_map(row => row.index_at(column).map(index => row.pieces[index].face))
}

// The lines as they would print, or none while any has a gap.
pub fn Frame.lines(self) -> List<Line>? {
  claim if @adds_up() { (result is not none) == @has_empty_trays() }

  // Each line fills the frame, uses all of its pieces once, and has each where it was set.
  claim if @adds_up() and result is some(lines) { @is_part_of(lines) }

  var lines = List<Line>()
  for row in @rows { lines.push(try row.line()) }

  lines
}

pub spec fn Frame.has(self, id: PieceId) -> Bool {
  0 <= id.row < @rows.size and 0 <= id.index < @rows[id.row].pieces.size
}

pub spec fn Frame.has_made(self, move: Move) -> Bool {
  @has(move.id) and @start(move.id) == move.start
}

pub spec fn Frame.has_made_just(self, moves: [Move]) -> Bool {
  every move: Move { moves.has(move) == @has_made(move) }
}

pub spec fn Frame.has_nothing_set(self) -> Bool {
  every move: Move { not @has_made(move) }
}

pub spec fn Frame.has_empty_trays(self) -> Bool {
  every row in @rows { row.has_empty_tray() }
}

// How many pieces with this face are set in the column.
pub spec fn Frame.face_count(self, column: Int, face: Char) -> Int {
  @rows.count(row => row.has_face(column, face))
}

// The move would put its piece in a column of its line that the other piece is in.
pub spec fn Frame.lands_on(self, move: Move, other: PieceId) -> Bool {
  @has(move.id)
    and other.row == move.id.row
    and any column in move.start..move.start + @piece(move.id).width {
      @rows[other.row].covers(other.index, column)
    }
}

// The two differ only in where their pieces are.
pub spec fn Frame.has_same_pieces(self, other: Frame) -> Bool {
  @rows.size == other.rows.size and every at in 0..@rows.size {
    @rows[at].pieces == other.rows[at].pieces and @rows[at].width == other.rows[at].width
  }
}

// Each row has just enough pieces to fill it.
pub spec fn Frame.adds_up(self) -> Bool {
  every row in @rows { total_width(row.pieces) == row.width }
}

// It has these lines' pieces, wherever they are now, and is as wide as the lines.
pub spec fn Frame.is_for(self, lines: [Line]) -> Bool {
  @rows.size == lines.size and every at in 0..lines.size { @rows[at].is_for(lines[at]) }
}

// It has these lines' pieces, and each one that's set is where its line has such a piece.
pub spec fn Frame.is_part_of(self, lines: [Line]) -> Bool {
  @rows.size == lines.size and every at in 0..lines.size { @rows[at].is_part_of(lines[at]) }
}

// A frame that was spilled from some lines stays theirs, whatever is set, lifted or cleared.
pub proof fn play_keeps_the_pieces(before: Frame, after: Frame, lines: [Line]) {
  require before.is_for(lines) and after.has_same_pieces(before)
  claim after.is_for(lines)
}

pub proof fn spilled_pieces_add_up(frame: Frame, lines: [Line]) {
  require frame.is_for(lines)
  claim frame.adds_up()

  prove every at in 0..lines.size {
    total_width(frame.rows[at].pieces) == frame.rows[at].width
  } by {
    order_keeps_width(frame.rows[at].pieces, lines[at])
  }
}

pub proof fn right_moves_make_a_part(frame: Frame, lines: [Line]) {
  require frame.is_for(lines)
  require every move: Move {
    if frame.has_made(move) {
      stands_in(lines[move.id.row], frame.piece(move.id), move.start)
    }
  }

  claim frame.is_part_of(lines)

  prove every row in 0..frame.rows.size {
    every index in 0..frame.rows[row].pieces.size {
      if frame.rows[row].starts[index] is some(start) {
        stands_in(lines[row], frame.rows[row].pieces[index], start)
      }
    }
  } by {
    prove frame.has_made(Move {
      id: PieceId { row, index },
      start: frame.rows[row].starts[index] else 0,
    })
  }
}

proof fn same_moves_make_the_same_frame(frame: Frame, other: Frame) {
  require frame.has_same_pieces(other)
  require every move: Move { frame.has_made(move) == other.has_made(move) }
  claim frame == other

  prove every row in 0..frame.rows.size {
    every index in 0..frame.rows[row].pieces.size {
      frame.rows[row].starts[index] == other.rows[row].starts[index]
    }
  } by {
    id = PieceId { row, index }
    move = Move { id, start: frame.start(id) else (other.start(id) else 0) }
    prove frame.has_made(move) == other.has_made(move)
  }

  prove every row in 0..frame.rows.size { frame.rows[row] == other.rows[row] }
}
