// Why a row can be read exactly when its tray is empty.
part of row

// How many of the columns before `end` this piece is in.
spec fn Row.share(self, index: Int, end: Int) -> Int {
  if not (0 <= index < @pieces.size) { return 0 }
  start = @starts[index] else return 0
  max(0, min(end - start, Int(@pieces[index].width)))
}

spec fn Row.shares(self, end: Int) -> Int { range_list(0, @pieces.size).sum(i => @share(i, end)) }

// Pieces don't overlap, so their shares count each filled column once.
proof fn shares_count_columns(row: Row, end: Int) {
  require end >= 0
  claim row.shares(end) <= end
  claim (row.shares(end) == end) == every column in 0..end { row.is_filled_at(column) }
  decreases end

  indexes = range_list(0, row.pieces.size)
  if end > 0 {
    shares_count_columns(row, end - 1)
    if indexes.first_where(i => row.covers(i, end - 1)) is some(index) {
      sum_differs_at(indexes, index, i => row.share(i, end), i => row.share(i, end - 1))
    } else {
      sum_same(indexes, i => row.share(i, end), i => row.share(i, end - 1))
    }
  }
}

// A piece's share of the whole row is its width if it's set, and nothing if it isn't.
proof fn shares_count_widths(row: Row, count: Int) {
  require 0 <= count <= row.pieces.size

  spec filled = range_list(0, count).sum(i => row.share(i, row.width))
  claim filled <= total_width(row.pieces[..count])
  claim (filled == total_width(row.pieces[..count]))
    == every i in 0..count { row.starts[i] is not none }

  decreases count

  if count > 0 { shares_count_widths(row, count - 1) }
}

pub proof fn full_when_tray_is_empty(row: Row) {
  require total_width(row.pieces) == row.width
  claim row.has_empty_tray() == every column in 0..row.width { row.is_filled_at(column) }

  shares_count_columns(row, row.width)
  shares_count_widths(row, row.pieces.size)
}

spec fn Row.starts_before(self, index: Int, piece: Piece, end: Int) -> Bool {
  0 <= index < @pieces.size
    and @pieces[index] == piece
    and @starts[index] is some(start)
    and start < end
}

// What has been read so far fills its columns, and is all that's set in them.
proof fn read_part_is_whole(row: Row, line: [Piece]) {
  require row.shows(line)

  spec end = total_width(line)
  claim every column in 0..end { row.is_filled_at(column) }
  claim every i in 0..row.pieces.size {
    if row.starts[i] is some(start) and start < end {
      start + row.pieces[i].width <= end and stands_in(line, row.pieces[i], start)
    }
  }

  claim every piece: Piece {
    line.count_of(piece)
      == range_list(0, row.pieces.size).count(i => row.starts_before(i, piece, end))
  }

  decreases line.size

  if line.size == 0 { return }
  earlier = line[..line.size - 1]
  edge = total_width(earlier)
  read_part_is_whole(row, earlier)
  indexes = range_list(0, row.pieces.size)
  if row.starts.find(edge) is some(index) {
    prove row.pieces[index] == line[line.size - 1]
    prove every piece: Piece {
      line.count_of(piece) == indexes.count(i => row.starts_before(i, piece, end))
    } by {
      count_differs_at(
        indexes,
        index,
        i => row.starts_before(i, piece, end),
        i => row.starts_before(i, piece, edge),
      )
    }
  }
}

proof fn next_piece_is_set(row: Row, line: [Piece]) {
  require row.shows(line) and total_width(line) != row.width
  claim if total_width(row.pieces) == row.width and row.has_empty_tray() {
    row.starts.has(total_width(line))
  }

  if total_width(row.pieces) == row.width and row.has_empty_tray() {
    // Some piece is in the next column, and none reaches into it from the part that's been read.
    full_when_tray_is_empty(row)
    read_part_is_whole(row, line)
  }
}

proof fn whole_line_has_every_piece(row: Row, line: [Piece]) {
  require row.shows(line) and total_width(line) == row.width
  claim if total_width(row.pieces) == row.width { row.has_empty_tray() and row.is_part_of(line) }

  if total_width(row.pieces) == row.width {
    full_when_tray_is_empty(row)
    read_part_is_whole(row, line)
    prove every piece: Piece { line.count_of(piece) == row.pieces.count_of(piece) }
  }
}

pub proof fn full_row_has_one_line(row: Row, line: [Piece], other: [Piece]) {
  require row.has_empty_tray() and row.is_part_of(line) and row.is_part_of(other)
  claim line == other

  same_from(row, line, other, 0)
}

// The piece that's set in the next column is the next piece of both lines.
proof fn same_from(row: Row, line: [Piece], other: [Piece], at: Int) {
  require row.has_empty_tray() and row.is_part_of(line) and row.is_part_of(other)
  require 0 <= at <= line.size and at <= other.size and line[..at] == other[..at]
  claim line == other
  decreases line.size - at

  if at == line.size or at == other.size { return }
  order_keeps_width(row.pieces, line)
  full_when_tray_is_empty(row)
  if row.index_at(total_width(line[..at])) is some(index) {
    set_piece_is_the_lines(row, index, line, at)
    set_piece_is_the_lines(row, index, other, at)
    same_from(row, line, other, at + 1)
  }
}

proof fn set_piece_is_the_lines(row: Row, index: Int, line: [Piece], at: Int) {
  require row.is_part_of(line)
    and 0 <= at < line.size
    and row.covers(index, total_width(line[..at]))
  claim row.pieces[index] == line[at]
}

// Where a row that's part of a line has a piece, it has that line's face.
pub proof fn set_faces_are_the_lines(row: Row, line: [Piece], column: Int) {
  require row.is_part_of(line)
  claim every face: Char {
    row.has_face(column, face) == (row.is_filled_at(column) and face_under(line, column) == face)
  }

  claim if row.has_empty_tray() and face_under(line, column) is not none {
    row.is_filled_at(column)
  }

  order_keeps_width(row.pieces, line)
  full_when_tray_is_empty(row)
  prove every i in 0..row.pieces.size {
    if row.covers(i, column) { face_under(line, column) == row.pieces[i].face }
  } by {
    probe_meets_piece(line, row.pieces[i], row.starts[i] else 0, column)
  }
}
