// One line of the frame while the player works on it. Pieces can be set anywhere, with gaps.
import ./counting { count_by_index }
import ./pieces {
  Line, Piece, face_under, order_keeps_width, probe_meets_piece, stands_in, total_width,
}

part proofs/row

pub type Row {
  pub readonly width: Int,
  pub readonly pieces: List<Piece>,
  // The column of each piece's left edge, or none while it's in the tray.
  pub readonly starts: List<Int?>,
}
  // Each piece is in just one place.
  claim @starts.size == @pieces.size
  // No piece sticks out of the frame.
  claim every i in 0..@pieces.size {
    if @starts[i] is some(start) { 0 <= start and start + @pieces[i].width <= @width }
  }
  // No two pieces overlap.
  claim every i in 0..@pieces.size {
    every j in 0..@pieces.size {
      if i != j and @starts[i] is some(a) and @starts[j] is some(b) {
        a + @pieces[i].width <= b or b + @pieces[j].width <= a
      }
    }
  }

// The tray is sorted, with spaces last, so that its order gives nothing away.
pub fn Row.spilled(line: [Piece], width: Int) -> Row {
  claim is_permutation(result.pieces, line) and result.width == width
  claim every start in result.starts { start is none }

  tray = line.sorted_by(piece => (piece.is_space(), piece.face, piece.width))
  Row { width, starts: List.filled(tray.size, none), pieces: tray }
}

pub fn Row.fits(self, index: Int, start: Int) -> Bool {
  0 <= index < @pieces.size and 0 <= start <= @width - @pieces[index].width
}

// Whether the piece `other` is in the way of setting the piece `index` at `start`.
pub fn Row.blocks(self, other: Int, index: Int, start: Int) -> Bool {
  require 0 <= index < @pieces.size
  claim result == any column in start..start + @pieces[index].width {
    other != index and @starts[other] is some(at) and @pieces[other].covers(at, column)
  }

  other_start = @starts[other] else return false
  other != index
    and other_start < start + @pieces[index].width
    and start < other_start + @pieces[other].width
}

// Sets a piece, and sends any that are in its way back to the tray.
pub fn Row.set(edit self, index: Int, start: Int) {
  require @fits(index, start)
  claim @pieces == old @pieces and @width == old @width
  claim @starts[index] == start
  claim every other in 0..@pieces.size {
    other == index
      or @starts[other]
        == (if (old self).blocks(other, index, start) { none } else { old @starts[other] })
  }

  @starts = List.filled_by(@pieces.size, other => {
    if other == index {
      some(start)
    } else if @blocks(other, index, start) {
      none
    } else {
      @starts[other]
    }
  })
}

pub fn Row.lift(edit self, index: Int) {
  require 0 <= index < @pieces.size
  claim @pieces == old @pieces and @width == old @width
  claim @starts == (old @starts).with_item_at(index, none)

  @starts[index] = none
}

pub fn Row.indexes(self) -> List<Int> { List.filled_by(@pieces.size, index => index) }

// The indexes of the pieces that are still in the tray.
pub fn Row.loose(self) -> List<Int> { @indexes().filter(index => @starts[index] is none) }

// The first such piece that's still in the tray.
pub fn Row.find_loose(self, piece: Piece) -> Int? {
  claim if result is some(index) { @has_in_tray(index, piece) }
  claim if result is none {
    every index in 0..@pieces.size { not @has_in_tray(index, piece) }
  }

  for index, other in @pieces {
    if other == piece and @starts[index] is none { return index }
  }

  none
}

// Which copy of a piece to set when it's typed at this column.
pub fn Row.find_to_type(self, piece: Piece, column: Int) -> Int? {
  claim (result is not none) == @pieces.has(piece)
  claim if result is some(index) { 0 <= index < @pieces.size and @pieces[index] == piece }

  // It's only taken from elsewhere in the line if no copy is to spare, and it's only taken from
  // what's been typed so far if there's no copy further on.
  claim if result is some(index) and @stands_apart(index, column) {
    every other in 0..@pieces.size {
      if @pieces[other] == piece {
        @stands_apart(other, column) and (@starts[other] else 0) <= (@starts[index] else 0)
      }
    }
  }

  copies = @indexes().filter(index => @pieces[index] == piece)
  for index in copies {
    if @starts[index] is some(start) and (start - column).abs() < piece.width { return index }
  }

  if @find_loose(piece) is some(index) { return index }
  copies.max_by(index => @starts[index] else panic("no copy is in the tray"))
}

pub fn Row.count_loose(self, piece: Piece) -> Int {
  claim result == @copies_in_tray(piece)

  var copies = 0
  for index, other in @pieces {
    if other == piece and @starts[index] is none { copies += 1 }
  }

  copies
}

pub fn Row.index_at(self, column: Int) -> Int? {
  claim (result is not none) == @is_filled_at(column)
  claim if result is some(index) { @covers(index, column) }

  for index, piece in @pieces {
    if @starts[index] is some(start) and piece.covers(start, column) { return index }
  }

  none
}

// Whether the piece can be set here without disturbing another.
pub fn Row.has_room(self, index: Int, start: Int) -> Bool {
  claim if 0 <= index < @pieces.size and @starts[index] is none {
    result == @is_clear(start, start + @pieces[index].width)
  }

  @fits(index, start) and every other in 0..@pieces.size { not @blocks(other, index, start) }
}

// The next start with room for the piece, in this direction. A loose piece comes in from the edge.
pub fn Row.next_room(self, index: Int, direction: Int) -> Int? {
  from = @starts[index] else (if direction > 0 { -1 } else { @width })
  List
    .filled_by(@width, steps => from + (steps + 1) * direction)
    .first_where(start => @has_room(index, start))
}

// Where a piece starts if it's dropped with its middle this many columns from the left. Over a gap
// that's wide enough, it slides into the gap rather than knock out a neighbor.
pub fn Row.landing(self, index: Int, middle: F64) -> Int {
  claim if @pieces[index].width <= @width { @fits(index, result) }

  width = @pieces[index].width
  nearest = (middle - F64(width) / 2.0).round().to_int_clamped(0, @width - width)
  column = middle.floor().to_int_clamped(0, @width - 1)
  free = List.filled_by(width, offset => column - offset).filter(start => @has_room(index, start))
  free.min_by(start => (start - nearest).abs()) else nearest
}

// Reads the row from left to right, or gives none if it has a gap.
pub fn Row.line(self) -> Line? {
  claim if result is some(line) { total_width(line) == @width and @shows(line) }

  // If its pieces add up to its width, it can be read exactly when they're all set.
  claim if total_width(@pieces) == @width { (result is not none) == @has_empty_tray() }
  claim if total_width(@pieces) == @width and result is some(line) { @is_part_of(line) }

  var line = List<Piece>(), column = 0
  while column != @width {
    invariant column == total_width(line) and @shows(line)

    proof next_piece_is_set(self, line)
    piece = @pieces[try @starts.find(column)]
    line.push(piece)
    column += piece.width
  }

  proof whole_line_has_every_piece(self, line)
  line
}

// Each piece of the line is one that has been set in that very place.
pub spec fn Row.shows(self, line: [Piece]) -> Bool {
  every at in 0..line.size {
    any i in 0..@pieces.size {
      @pieces[i] == line[at] and @starts[i] == some(total_width(line[..at]))
    }
  }
}

pub spec fn Row.has_empty_tray(self) -> Bool {
  every start in @starts { start is not none }
}

// The row has this line's pieces, wherever they are now, and is as wide as it.
pub spec fn Row.is_for(self, line: [Piece]) -> Bool {
  is_permutation(@pieces, line) and total_width(line) == @width
}

// The row has this line's pieces, and each one that's set is where the line has such a piece.
pub spec fn Row.is_part_of(self, line: [Piece]) -> Bool {
  @is_for(line) and every i in 0..@pieces.size {
    if @starts[i] is some(start) { stands_in(line, @pieces[i], start) }
  }
}

// The piece with this index is set, and is in this column.
pub spec fn Row.covers(self, index: Int, column: Int) -> Bool {
  0 <= index < @pieces.size
    and @starts[index] is some(start)
    and start <= column < start + @pieces[index].width
}

// The piece with this index is set, and a copy of it at `start` wouldn't knock it out.
spec fn Row.stands_apart(self, index: Int, start: Int) -> Bool {
  0 <= index < @pieces.size
    and @starts[index] is some(at)
    and (at + @pieces[index].width <= start or start + @pieces[index].width <= at)
}

pub spec fn Row.is_filled_at(self, column: Int) -> Bool {
  any i in 0..@pieces.size { @covers(i, column) }
}

pub spec fn Row.has_face(self, column: Int, face: Char) -> Bool {
  any i in 0..@pieces.size { @covers(i, column) and @pieces[i].face == face }
}

pub spec fn Row.is_empty_at(self, column: Int) -> Bool {
  0 <= column < @width and not @is_filled_at(column)
}

pub spec fn Row.is_clear(self, from: Int, to: Int) -> Bool {
  every column in from..to { @is_empty_at(column) }
}

// These columns are empty, and have a piece or the frame's edge on each side.
pub spec fn Row.is_gap(self, from: Int, to: Int) -> Bool {
  @is_clear(from, to) and not @is_empty_at(from - 1) and not @is_empty_at(to)
}

pub spec fn Row.has_in_tray(self, index: Int, piece: Piece) -> Bool {
  0 <= index < @pieces.size and @starts[index] is none and @pieces[index] == piece
}

pub spec fn Row.copies_in_tray(self, piece: Piece) -> Int {
  range_list(0, @pieces.size).count(index => @has_in_tray(index, piece))
}
