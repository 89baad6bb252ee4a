// Setting type from the keyboard, at a cursor that stands between two columns.
import widgets/toasts
import ./game
import ./rules/frame { Move, PieceId }
import ./rules/pieces { Piece }

pub var row = 0
pub var column = 0
pub var is_shown = false

pub fn reset() {
  move_to(0, 0)
  @is_shown = false
}

pub fn move_to(new_row: Int, new_column: Int) {
  @row = new_row.clamp(0, game.frame.rows.size - 1)
  @column = new_column.clamp(0, game.puzzle.width)
  @is_shown = true
}

pub fn step(down: Int, across: Int) { move_to(@row + down, @column + across) }

// Takes the piece from the tray if it's there, or else from elsewhere in the line.
pub fn enter(piece: Piece) {
  line = game.frame.rows[@row]
  index = line.find_to_type(piece, @column) else {
    toasts.show("Line {@row + 1} has no {piece.name()}.", duration: 2s)
    return
  }

  if not line.fits(index, @column) {
    toasts.show("The {piece.name()} would stick out of the frame.", duration: 2s)
    return
  }

  game.set(Move { id: PieceId { row: @row, index }, start: @column })
  step(0, piece.width)
  if @column == game.puzzle.width and @row + 1 < game.frame.rows.size { move_to(@row + 1, 0) }
}

pub fn backspace() {
  if @column == 0 and @row == 0 { return }
  if @column == 0 { move_to(@row - 1, game.puzzle.width) }
  step(0, -1)
  delete()
}

pub fn delete() {
  index = game.frame.rows[@row].index_at(@column) else return
  id = PieceId { row: @row, index }
  if game.frame.start(id) is some(start) { move_to(@row, start) }
  game.lift(id)
}
