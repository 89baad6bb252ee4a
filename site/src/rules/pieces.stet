// The metal type: letters and spaces, and the lines that are made of them.

pub type Width = Int where 1 <= it <= 4

// The face of a space.
pub const blank: Char = ' '

// A piece has no identity beyond these two fields, so swapping identical pieces changes nothing.
pub data Piece { face: Char, width: Width }

// Pieces that stand side by side, from the left edge of the frame.
pub type Line = List<Piece>

table letter_width(face: Char) -> Width {
  'I' or '!' => 1
  'B' or 'E' or 'F' or 'J' or 'L' or 'P' or 'S' or 'T' => 2
  'M' or 'W' => 4
  else       => 3
}

pub fn letter(face: Char) -> Piece { Piece { face, width: letter_width(face) } }

pub fn space(width: Width) -> Piece { Piece { face: blank, width } }

// The piece that a character stands for. The digits 1 to 4 are spaces of that width.
pub fn piece_for(symbol: Char) -> Piece {
  match symbol {
    '1' => space(1)
    '2' => space(2)
    '3' => space(3)
    '4' => space(4)
    else => letter(symbol)
  }
}

pub fn spell(symbols: Str) -> Line {
  var line = List<Piece>()
  for symbol in symbols.chars { line.push(piece_for(symbol)) }

  line
}

pub fn Piece.is_space(self) -> Bool { @face == blank }

pub fn Piece.name(self) -> Text {
  if @is_space() { "{@width}-unit space" } else { "{@face}" }
}

pub fn face_name(face: Char) -> Text {
  if face == blank { "space" } else { "{face}" }
}

// The columns that the piece covers, as the page numbers them.
pub fn Piece.span(self, start: Int) -> Text {
  if @width == 1 { "column {start + 1}" } else { "columns {start + 1}–{start + @width}" }
}

// Whether the piece is in this column when its left edge is at `start`. Columns count from 0.
pub fn Piece.covers(self, start: Int, column: Int) -> Bool { start <= column < start + @width }

pub fn total_width(pieces: [Piece]) -> Int { pieces.sum(piece => Int(piece.width)) }

pub proof fn order_keeps_width(line: [Piece], other: [Piece]) {
  require is_permutation(line, other)
  claim total_width(line) == total_width(other)
}

// What a probe down this column meets in the line, or none if it misses the line.
pub fn face_at(line: [Piece], column: Int) -> Char? {
  claim result == face_under(line, column)

  if column < 0 { return none }
  var offset = column
  for piece in line {
    if offset < piece.width { return piece.face }
    offset -= piece.width
  }

  none
}

// The definition of `face_at` that claims go by.
pub spec fn face_under(line: [Piece], column: Int) -> Char? {
  claim (result is not none) == (0 <= column < total_width(line))

  first = line.first() else return none
  if column < 0 { return none }
  if column < first.width { some(first.face) } else { face_under(line[1..], column - first.width) }
}

// The line has such a piece, with its left edge at `start`.
pub spec fn stands_in(line: [Piece], piece: Piece, start: Int) -> Bool {
  any at in 0..line.size { line[at] == piece and total_width(line[..at]) == start }
}

pub proof fn probe_meets_piece(line: [Piece], piece: Piece, start: Int, column: Int) {
  require stands_in(line, piece, start) and start <= column < start + piece.width
  claim face_under(line, column) == piece.face

  prove every at in 0..line.size {
    if line[at] == piece and total_width(line[..at]) == start {
      face_under(line, column) == piece.face
    }
  } by {
    probe_meets_index(line, at, column)
  }
}

proof fn probe_meets_index(line: [Piece], at: Int, column: Int) {
  require 0 <= at < line.size and 0 <= column - total_width(line[..at]) < line[at].width
  claim face_under(line, column) == line[at].face

  if at > 0 { probe_meets_index(line[1..], at - 1, column - line[0].width) }
}

// What the line says, for someone who reads it.
pub fn wording(line: [Piece]) -> Text { line.map(piece => "{piece.face}").join("").trim() }
