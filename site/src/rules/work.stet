// All that the player has done to a story, which Undo and Redo go through as one.
import ./frame { Frame }
import ./notes { Notes }

pub data Work { frame: Frame, notes: Notes }

pub fn Work.is_untouched(self) -> Bool { @frame.is_empty() and @notes.is_empty() }

// Lifts the pieces, or if none is set, rubs out the notes.
pub fn Work.clear(edit self) {
  claim @frame.has_same_pieces(old @frame) and @frame.has_nothing_set()
  claim if (old @frame).has_nothing_set() { @notes.is_empty() } else { @notes == old @notes }

  if @frame.is_empty() { @notes = Notes() } else { @frame.clear() }
}
