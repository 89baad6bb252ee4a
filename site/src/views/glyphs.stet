// The page's own typeface, drawn so that each letter really is as wide as its piece.
import ../rules/pieces { Piece, total_width }

pub const unit = 20
pub const cap_height = 52

// Each letter is one thick stroke. Diagonals overshoot, and the glyph's box cuts them off square.
table outline(face: Char) -> Literal {
  'A'  => "M7 58L30 0L53 58M17 38H43"
  'B'  => "M10 0V52M10 5H18a10 10 0 0 1 0 20M10 25H20a11 11 0 0 1 0 22H10"
  'C'  => "M49 13.5A21 21 0 1 0 49 38.5"
  'D'  => "M12 5H28a21 21 0 0 1 0 42H12Z"
  'E'  => "M35 5H11V47H35M11 25H32"
  'F'  => "M35 5H11V52M11 26H32"
  'G'  => "M46 12.4A21 21 0 1 0 50.9 28H31"
  'H'  => "M12 0V52M48 0V52M12 26H48"
  'I'  => "M10 0V52"
  'J'  => "M29 0V36a11 11 0 0 1 -21 4"
  'K'  => "M12 0V52M51 -4L21 26L52 56"
  'L'  => "M11 0V47H36"
  'M'  => "M12 52V0M68 52V0M14 -3L40 44L66 -3"
  'N'  => "M12 52V0M48 0V52M12 -2L48 54"
  'O'  => "M9 26a21 21 0 0 1 42 0a21 21 0 0 1 -42 0Z"
  'P'  => "M10 0V52M10 5H19a12 12 0 0 1 0 24H10"
  'Q'  => "M9 26a21 21 0 0 1 42 0a21 21 0 0 1 -42 0ZM30 29L55 56"
  'R'  => "M13 0V52M13 5H33a12 12 0 0 1 0 24H13M30 29L51 57"
  'S'  => "M32 9C24 2 10 4 10 15C10 27 30 23 30 37C30 48 15 50 7 41"
  'T'  => "M3 5H37M20 5V52"
  'U'  => "M12 0V29a18 18 0 0 0 36 0V0"
  'V'  => "M7 -6L30 52L53 -6"
  'W'  => "M7 -6L24 54L40 0L56 54L73 -6"
  'X'  => "M8 -5L52 57M52 -5L8 57"
  'Y'  => "M8 -5L30 29L52 -5M30 29V52"
  'Z'  => "M9 5H43L17 47H52"
  '!'  => "M10 0V35M10 42V52"
  else => ""
}

view Glyph(piece: Piece, x: Int, y: Int) {
  <svg x={x} y={y} width={piece.width * unit} height={cap_height}>
    <path d={outline(piece.face)} fill="none" stroke="currentColor" stroke-width="10"/>
  </svg>
}

// A piece of type. It has a nick along its foot for each unit of its width.
pub view Metal(piece: Piece) {
  <svg
    class="metal"
    class.space={piece.is_space()}
    style.--width={piece.width}
    viewBox="0 0 {piece.width * unit} 70"
    aria-hidden="true"
  >
    if piece.is_space() {
      <text x={piece.width * unit / 2} y="41">"{piece.width}"</text>
    } else {
      <g class="shine"><Glyph piece={piece} x={0} y={9}/></g>
      <Glyph piece={piece} x={0} y={7}/>
    }
    for nick in 0..Int(piece.width) {
      <rect x={nick * unit + 6} y="64" width="8" height="2.5" rx="1"/>
    }
  </svg>
}

// A line as it looks in ink.
pub view Inked(line: [Piece]) {
  <svg
    class="inked"
    viewBox="0 0 {total_width(line) * unit} {cap_height}"
    role="img"
    aria-label={pieces.wording(line)}
  >
    for at, piece in line key at {
      <Glyph piece={piece} x={total_width(line[..at]) * unit} y={0}/>
    }
  </svg>
}
