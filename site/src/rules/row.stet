// One line of the frame while the player works on it. Pieces can be set anywhere, with gaps.
import ./pieces { Line, Piece, total_width }

pub type Row {
  pub readonly width: Int,
  pub readonly pieces: List<Piece>,
  // The column of each piece's left edge, or none while it's in the tray.
  pub readonly starts: List<Int?>,
}
  // Each piece is in just one place.
  claim @starts.size == @pieces.size
  // No piece sticks out of the frame.
  claim every i in 0..@pieces.size {
    if @starts[i] is some(start) { 0 <= start and start + @pieces[i].width <= @width }
  }
  // No two pieces overlap.
  claim every i in 0..@pieces.size {
    every j in 0..@pieces.size {
      if i != j and @starts[i] is some(a) and @starts[j] is some(b) {
        a + @pieces[i].width <= b or b + @pieces[j].width <= a
      }
    }
  }

// The tray is sorted, with spaces last, so that its order gives nothing away.
pub fn Row.spilled(line: [Piece], width: Int) -> Row {
  claim is_permutation(result.pieces, line) and result.width == width
  claim every start in result.starts { start is none }

  tray = line.sorted_by(piece => (piece.is_space(), piece.face, piece.width))
  Row { width, starts: List.filled(tray.size, none), pieces: tray }
}

pub fn Row.fits(self, index: Int, start: Int) -> Bool {
  0 <= index < @pieces.size and 0 <= start <= @width - @pieces[index].width
}

// Whether the piece `other` is in the way of setting the piece `index` at `start`.
pub fn Row.blocks(self, other: Int, index: Int, start: Int) -> Bool {
  require 0 <= index < @pieces.size
  claim result == any column in start..start + @pieces[index].width {
    other != index and @starts[other] is some(at) and @pieces[other].covers(at, column)
  }

  other_start = @starts[other] else return false
  other != index
    and other_start < start + @pieces[index].width
    and start < other_start + @pieces[other].width
}

// Sets a piece, and sends any that are in its way back to the tray.
pub fn Row.set(edit self, index: Int, start: Int) {
  require @fits(index, start)
  claim @pieces == old @pieces and @width == old @width
  claim @starts[index] == start
  claim every other in 0..@pieces.size {
    other == index
      or @starts[other]
        == (if (old self).blocks(other, index, start) { none } else { old @starts[other] })
  }

  @starts = List.filled_by(@pieces.size, other => {
    if other == index {
      some(start)
    } else if @blocks(other, index, start) {
      none
    } else {
      @starts[other]
    }
  })
}

pub fn Row.lift(edit self, index: Int) {
  require 0 <= index < @pieces.size
  claim @pieces == old @pieces and @width == old @width
  claim @starts == (old @starts).with_item_at(index, none)

  @starts[index] = none
}

pub fn Row.indexes(self) -> List<Int> { List.filled_by(@pieces.size, index => index) }

// The indexes of the pieces that are still in the tray.
pub fn Row.loose(self) -> List<Int> { @indexes().filter(index => @starts[index] is none) }

pub fn Row.index_at(self, column: Int) -> Int? {
  for index, piece in @pieces {
    if @starts[index] is some(start) and piece.covers(start, column) { return index }
  }

  none
}

// Whether the piece can be set here without disturbing another.
pub fn Row.has_room(self, index: Int, start: Int) -> Bool {
  @fits(index, start) and every other in 0..@pieces.size { not @blocks(other, index, start) }
}

// The next start with room for the piece, in this direction. A loose piece comes in from the edge.
pub fn Row.next_room(self, index: Int, direction: Int) -> Int? {
  from = @starts[index] else (if direction > 0 { -1 } else { @width })
  List
    .filled_by(@width, steps => from + (steps + 1) * direction)
    .first_where(start => @has_room(index, start))
}

// Where a piece starts if it's dropped with its middle this many columns from the left. Over a gap
// that's wide enough, it slides into the gap rather than knock out a neighbor.
pub fn Row.landing(self, index: Int, middle: F64) -> Int {
  width = @pieces[index].width
  nearest = (middle - F64(width) / 2.0).round().to_int_clamped(0, @width - width)
  column = middle.floor().to_int_clamped(0, @width - 1)
  free = List.filled_by(width, offset => column - offset).filter(start => @has_room(index, start))
  free.min_by(start => (start - nearest).abs()) else nearest
}

// Reads the row from left to right, or gives none if it has a gap.
pub fn Row.line(self) -> Line? {
  claim if result is some(line) { total_width(line) == @width and @shows(line) }

  var line = List<Piece>(), column = 0
  while column != @width {
    invariant column == total_width(line) and @shows(line)

    piece = @pieces[try @starts.find(column)]
    line.push(piece)
    column += piece.width
  }

  line
}

// Each piece of the line is one that has been set in that very place.
pub spec fn Row.shows(self, line: [Piece]) -> Bool {
  every at in 0..line.size {
    any i in 0..@pieces.size {
      @pieces[i] == line[at] and @starts[i] == some(total_width(line[..at]))
    }
  }
}
