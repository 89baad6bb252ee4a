// A vacancy is a place in the answer whose piece isn't set yet. These lemmas show that while a row
// has only right pieces, its tray has a piece for each vacancy, and no others.
part of reasons

spec fn is_vacancy(row: Row, line: [Piece], piece: Piece, start: Int) -> Bool {
  stands_in(line, piece, start) and not row.is_filled_at(start)
}

spec fn edge(line: [Piece], at: Int) -> Int {
  require 0 <= at <= line.size

  total_width(line[..at])
}

proof fn edges_rise(line: [Piece], at: Int, later: Int) {
  require 0 <= at < later <= line.size
  claim 0 <= edge(line, at) and edge(line, at) + line[at].width <= edge(line, later)
  decreases later

  if later > at + 1 { edges_rise(line, at, later - 1) }
}

// The index of the line's piece that's in this column.
spec fn index_under(line: [Piece], column: Int) -> Int {
  require 0 <= column < total_width(line)
  claim 0 <= result < line.size and is_over(line[result], edge(line, result), column)
  decreases line.size

  last = line.size - 1
  if edge(line, last) <= column { last } else { index_under(line[..last], column) }
}

// A piece of the line is inside it, and is the only one in each of its columns.
proof fn stands_alone(line: [Piece], piece: Piece, start: Int, column: Int) {
  require stands_in(line, piece, start) and is_over(piece, start, column)
  claim 0 <= start
    and start + piece.width <= total_width(line)
    and line[index_under(line, column)] == piece
    and edge(line, index_under(line, column)) == start
}

// Whatever is set over a place in the answer is just the piece that belongs there.
proof fn only_its_piece_covers(row: Row, line: [Piece], piece: Piece, start: Int, column: Int) {
  require row.is_part_of(line) and stands_in(line, piece, start) and is_over(piece, start, column)
  claim every i in 0..row.pieces.size {
    if row.covers(i, column) { row.pieces[i] == piece and row.starts[i] == start }
  }
}

proof fn filled_wholly_or_not(row: Row, line: [Piece], piece: Piece, start: Int) {
  require row.is_part_of(line) and stands_in(line, piece, start)
  claim every column in start..start + piece.width {
    row.is_empty_at(column) == not row.is_filled_at(start)
  }
}

proof fn copies_by_column(line: [Piece], piece: Piece, first: Int, end: Int) {
  require 0 <= first <= end <= line.size
  claim line[first..end].count_of(piece)
    == range_list(edge(line, first), edge(line, end)).count(start => stands_in(line, piece, start))
  decreases end

  if first == end { return }
  copies_by_column(line, piece, first, end - 1)
  (from, to) = (edge(line, end - 1), edge(line, end))
  if first < end - 1 { edges_rise(line, first, end - 1) }
  prove to == from + line[end - 1].width
  prove every start in from..to {
    stands_in(line, piece, start) == (start == from and line[end - 1] == piece)
  } by {
    stands_alone(line, line[end - 1], from, start)
  }

  prove range_list(from + 1, to).count(start => stands_in(line, piece, start)) == 0
}

spec fn is_left_over(row: Row, index: Int, piece: Piece, end: Int) -> Bool {
  0 <= index < row.pieces.size
    and row.pieces[index] == piece
    and (row.starts[index] else end) >= end
}

// Going from the left, each place for this piece either is vacant or uses up one of its copies.
proof fn places_use_copies(row: Row, line: [Piece], piece: Piece, end: Int) {
  require row.is_part_of(line) and 0 <= end <= row.width
  claim range_list(0, row.pieces.size).count(i => is_left_over(row, i, piece, end))
    == row.pieces.count_of(piece)
      - range_list(0, end).count(start => stands_in(line, piece, start))
      + range_list(0, end).count(start => is_vacancy(row, line, piece, start))
  decreases end

  if end == 0 { return }

  (indexes, last) = (range_list(0, row.pieces.size), end - 1)
  places_use_copies(row, line, piece, last)
  if stands_in(line, piece, last) { only_its_piece_covers(row, line, piece, last, last) }
  if row.starts.find(last) is some(index) {
    count_differs_at(
      indexes,
      index,
      i => is_left_over(row, i, piece, end),
      i => is_left_over(row, i, piece, last),
    )
  } else {
    count_same(
      indexes,
      i => is_left_over(row, i, piece, end),
      i => is_left_over(row, i, piece, last),
    )
  }
}

proof fn tray_matches_vacancies(row: Row, line: [Piece], piece: Piece) {
  require row.is_part_of(line)
  claim row.copies_in_tray(piece)
    == range_list(0, row.width).count(start => is_vacancy(row, line, piece, start))

  copies_by_column(line, piece, 0, line.size)
  places_use_copies(row, line, piece, row.width)
  count_same(
    range_list(0, row.pieces.size),
    i => is_left_over(row, i, piece, row.width),
    i => row.has_in_tray(i, piece),
  )
}
