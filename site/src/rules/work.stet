// All that the player has done to a story, which Undo and Redo go through as one.
import ./frame { Frame }
import ./hints { Hint }
import ./notes { Notes }
import ./play
import ./puzzle { Puzzle }

pub data Work { frame: Frame, notes: Notes }

pub fn Work.is_untouched(self) -> Bool { @frame.is_empty() and @notes.is_empty() }

// Lifts the pieces, or if none is set, rubs out the notes.
pub fn Work.clear(edit self) {
  claim @frame.has_same_pieces(old @frame) and @frame.has_nothing_set()
  claim if (old @frame).has_nothing_set() { @notes.is_empty() } else { @notes == old @notes }

  if @frame.is_empty() { @notes = Notes() } else { @frame.clear() }
}

// A wrong note comes after any wrong piece, and before a forced move. A solved frame has no hint.
pub fn Work.hint(self, puzzle: Puzzle) -> Hint? {
  plain = play.hint(puzzle, @frame)
  if plain is some(:forced(_)) and @notes.first_wrong(puzzle) is some(at) { return :wrong_note(at) }
  plain
}
