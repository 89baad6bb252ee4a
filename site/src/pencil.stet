// Writing notes, at the crossing that the player has chosen.
import widgets/toasts
import ./cursor
import ./game
import ./hand
import ./rules/notes { Crossing, faces_offered, is_crossing, nearest_crossing }
import ./rules/pieces { face_name }

// It's none while the pencil is off.
pub var chosen: Crossing? = none
pub live is_on = @chosen is not none

// So no click or key can mean both a note and a move.
tested claim if @chosen is some(at) { hand.held is none and is_crossing(game.puzzle, at) }

pub fn toggle() {
  if @is_on { turn_off() } else { choose(cursor.row, F64(cursor.column) + 0.5) }
}

pub fn turn_off() { @chosen = none }

// Chooses the line's crossing that's nearest to a point, `across` columns from the left edge.
pub fn choose(row: Int, across: F64) { @chosen = nearest_crossing(game.puzzle, row, across) }

// Goes by lines and by probes, and stops at the last of either.
pub fn step(down: Int, across: Int) {
  at = @chosen else return
  probes = game.puzzle.probes
  index = probes.find(at.column) else panic("a crossing is on a probe")
  next = Crossing { row: at.row + down, column: probes.get(index + across) else return }
  if is_crossing(game.puzzle, next) { @chosen = next }
}

pub fn write(face: Char) {
  at = @chosen else return
  if faces_offered(game.puzzle, at).has(face) {
    game.toggle_note(at, face)
  } else if game.puzzle.lines[at.row].any(piece => piece.face == face) {
    toasts.show("The ticket for column {at.column + 1} names no {face_name(face)}.", duration: 2s)
  } else {
    toasts.show("Line {at.row + 1} has no {face_name(face)}.", duration: 2s)
  }
}

pub fn rub_out() {
  if @chosen is some(at) { game.rub_out(at) }
}
