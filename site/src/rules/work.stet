// All that the player has done to a story, which Undo and Redo go through as one.
import ./clashes { shown_notes, wrong_notes_show }
import ./frame { Frame }
import ./hints { Hint }
import ./notes { Crossing, Notes, is_no_later, may_note }
import ./play
import ./puzzle { Puzzle }
import ./solution { can_be_deduced }

pub data Work { frame: Frame, notes: Notes }

pub fn Work.is_untouched(self) -> Bool { @frame.is_empty() and @notes.is_empty() }

// It has just this puzzle's pieces, and only faces that are offered.
pub spec fn Work.is_on(self, puzzle: Puzzle) -> Bool {
  @frame.has_same_pieces(Frame.spilled(puzzle.lines, puzzle.width)) and every at: Crossing {
    every face in @notes.faces_at(at) { may_note(puzzle, at, face) }
  }
}

// Each piece is in the same place, and each crossing has the same faces.
pub spec fn Work.is_same_as(self, other: Work) -> Bool {
  @frame == other.frame and every at: Crossing {
    every face: Char {
      @notes.faces_at(at).has(face) == other.notes.faces_at(at).has(face)
    }
  }
}

// Lifts the pieces, or if none is set, rubs out the notes.
pub fn Work.clear(edit self) {
  claim @frame.has_same_pieces(old @frame) and @frame.has_nothing_set()
  claim if (old @frame).has_nothing_set() { @notes.is_empty() } else { @notes == old @notes }

  if @frame.is_empty() { @notes = Notes() } else { @frame.clear() }
}

// A wrong note comes after any wrong piece, and before a forced move. A solved frame has no hint.
pub fn Work.hint_with_notes(self, puzzle: Puzzle) -> Hint? {
  // No note that has the answer's face is ever called wrong.
  claim if result is some(:wrong_note(first)) {
    @notes.is_wrong_at(puzzle, first) and every at: Crossing {
      if @notes.is_wrong_at(puzzle, at) { is_no_later(first, at) }
    }
  }

  claim if @frame.is_for(puzzle.lines)
      and can_be_deduced(puzzle.lines, puzzle.width, puzzle.probes)
      and not play.is_finished(puzzle, @frame) {
    (result is some(:wrong_note(_)))
      == (@frame.is_part_of(puzzle.lines) and not @notes.are_right(puzzle))
  }

  claim result is some(:wrong_note(_)) or result == play.hint_with_fallback(puzzle, @frame)

  about_pieces = play.hint_with_fallback(puzzle, @frame)
  if about_pieces is some(:forced(_)) and @notes.first_wrong(puzzle) is some(at) {
    return :wrong_note(at)
  }

  about_pieces
}

// So the page has nothing to uncover when a hint points at a note.
pub proof fn a_hinted_note_shows(work: Work, puzzle: Puzzle, at: Crossing) {
  require work.frame.is_for(puzzle.lines) and work.hint_with_notes(puzzle) == some(:wrong_note(at))
  claim any note in shown_notes(puzzle, work.frame, work.notes) { note.at == at }

  wrong_notes_show(puzzle, work.frame, work.notes, at)
}
