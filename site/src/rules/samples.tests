import ./frame { Frame, Move, PieceId }
import ./notes { Crossing, Notes, faces_offered }
import ./pieces { spell }
import ./puzzle { Puzzle }

// Sets pieces from a row's tray side by side, from the column `from`.
pub fn set_text(edit frame: Frame, row: Int, from: Int, symbols: Str) {
  var start = from
  for piece in spell(symbols) {
    tray = frame.rows[row]
    index =
      tray.loose().first_where(loose => tray.pieces[loose] == piece) else panic("not in the tray")
    frame.set(Move { id: PieceId { row, index }, start })
    start += piece.width
  }
}

// Morning No. 1.
//
//     LLOOOBBSSTTEERRR
//     SSNNNUUUBBSS AAA
//      CCCOOOMMMMEETT
pub fn lobster() -> Puzzle {
  lines = ["LOBSTER", "SNUBS1A", "1COMET1"].map(spell)
  Puzzle.checked(lines, 16, [3, 6, 7, 8, 10, 11, 15]) else panic("it's fair")
}

// Lines and columns count from 1, as they do on the page.
pub fn crossing(line: Int, column: Int) -> Crossing {
  Crossing { row: line - 1, column: column - 1 }
}

// Toggles each of these faces in turn, at its line and column.
pub fn pencilled(puzzle: Puzzle, strokes: [(Int, Int, Str)]) -> Notes {
  var notes = Notes()
  for (line, column, faces) in strokes {
    for face in faces.chars { notes.toggle(puzzle, crossing(line, column), face) }
  }

  notes
}

// Toggles faces anywhere in the first story. A stroke is a line, a probe and one of the faces on
// offer.
pub fn scribbled_notes(strokes: [(u8, u8, u8)]) -> Notes {
  puzzle = lobster()
  var notes = Notes()
  for (row, probe, choice) in strokes {
    at = Crossing { row: row % 3, column: puzzle.probes[probe % 7] }
    offered = faces_offered(puzzle, at)
    notes.toggle(puzzle, at, offered[choice % offered.size])
  }

  notes
}
