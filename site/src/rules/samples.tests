import ./frame { Frame, Move, PieceId }
import ./pieces { spell }

// Sets pieces from a row's tray side by side, from the column `from`.
pub fn set_text(edit frame: Frame, row: Int, from: Int, symbols: Str) {
  var start = from
  for piece in spell(symbols) {
    tray = frame.rows[row]
    index =
      tray.loose().first_where(loose => tray.pieces[loose] == piece) else panic("not in the tray")
    frame.set(Move { id: PieceId { row, index }, start })
    start += piece.width
  }
}
