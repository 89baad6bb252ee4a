// The piece that the player is holding, and where it would land.
import ./game
import ./pencil
import ./rules/frame { Move, PieceId }

pub var held: PieceId? = none
pub live piece = @held.map(id => game.frame.piece(id))

// How many columns from the frame's left edge the held piece's middle is, while it's over the
// frame.
var middle: F64? = none
pub live landing = find_landing()

fn find_landing() -> Move? {
  id = try @held
  Move { id, start: game.frame.rows[id.row].landing(id.index, try @middle) }
}

pub fn pick_up(id: PieceId) {
  pencil.turn_off()
  @held = id
  @middle = none
}

pub fn let_go() { @held = none }

pub fn toggle(id: PieceId) {
  if @held == id { let_go() } else { pick_up(id) }
}

pub fn aim(columns: F64?) { @middle = columns }

pub fn set_down() {
  if @landing is some(move) { game.set(move) }
  let_go()
}

pub fn put_back(id: PieceId) {
  game.lift(id)
  let_go()
}

// Moves the held piece to the next free place, to the left for -1 or to the right for 1.
pub fn slide(direction: Int) {
  id = @held else return
  start = game.frame.rows[id.row].next_room(id.index, direction) else return
  @middle = none
  game.set(Move { id, start })
}
