// The player's work on each story, which is kept in the browser.
//
// Pieces and notes are stored apart. A tab that's still running an earlier release writes "drafts"
// anew at each move, and would drop any notes that were in it.
import json { Json }
import storage
import ./archive
import ./filed { Filed }
import ./news/story { StoryId }
import ./rules/frame { Frame, Move }
import ./rules/notes { Note, Notes }
import ./rules/puzzle { Puzzle }
import ./rules/work { Work }
import ./saving

const printed_per_edition = 50
const pieces_key = "drafts"
const notes_key = "notes"

data PieceDraft { id: StoryId, moves: List<Move> }
data NoteDraft { id: StoryId, notes: List<Note> }
PieceDraft is Json
NoteDraft is Json

PieceDraft is Filed {
  fn story(self) -> StoryId { @id }
  fn is_blank(self) -> Bool { @moves.is_empty() }
}

NoteDraft is Filed {
  fn story(self) -> StoryId { @id }
  fn is_blank(self) -> Bool { @notes.is_empty() }
}

// `stet check` only guards a slot whose type and key are written out, so a shelf can't make its
// own.
live pieces_slot = storage.slot(pieces_key, List<PieceDraft>())
live notes_slot = storage.slot(notes_key, List<NoteDraft>())
live piece_drafts = shelf(@pieces_slot, pieces_key)
live note_drafts = shelf(@notes_slot, notes_key)

pub live stories_in_piece_drafts = @piece_drafts.stories

pub fn work_on(id: StoryId, puzzle: Puzzle) -> Work {
  Work {
    frame: Frame.restored(puzzle.lines, puzzle.width, @piece_drafts.find(id)?.moves else []),
    notes: Notes.restored(puzzle, @note_drafts.find(id)?.notes else []),
  }
}

// The trail has stories in the order that they were last touched.
pub fn save(id: StoryId, work: Work, trail: List<StoryId>) {
  @piece_drafts.save(PieceDraft { id, moves: work.frame.moves() }, trail)
  @note_drafts.save(NoteDraft { id, notes: work.notes.list() }, trail)
}

pub fn read_again() {
  @piece_drafts.read_again()
  @note_drafts.read_again()
}

// The drafts of one kind. Both kinds are kept and dropped by the same rule.
helper shelf<T: Filed + Json + Copy + Equal + Owned>(slot: storage.slot<List<T>>, key: Str) {
  live saved = saving.list(slot, key, [])
  pub live stories = @saved.entries.map(draft => draft.story())

  pub fn find(id: StoryId) -> T? { @saved.entries.first_where(draft => draft.story() == id) }

  pub fn save(draft: T, trail: List<StoryId>) {
    printed = archive.printed
    @saved.save(draft, drafts => file(edit drafts, draft, printed, trail))
  }

  pub fn read_again() { @saved.read_again() }
}

fn file<T: Filed + Copy + Equal + Owned>(
  edit drafts: List<T>,
  newest: T,
  printed: Set<StoryId>,
  trail: [StoryId],
) {
  claim drafts.last() == newest

  // Work on a story that hasn't been printed is never lost to another story's.
  claim every draft in old drafts {
    drafts.has(draft)
      or draft.is_blank()
      or draft.story() == newest.story()
      or printed.has(draft.story())
  }

  // A printed draft only goes if it's of this edition, and 50 of its printed stories are later in
  // the trail, wherever it comes there.
  spec issues = trail.filter(id => id.edition == newest.story().edition and printed.has(id))
  claim every draft in old drafts {
    drafts.has(draft)
      or draft.is_blank()
      or draft.story() == newest.story()
      or (issues.has(draft.story()) and every at, id in issues {
        id != draft.story() or issues.size - 1 - at >= printed_per_edition
      })
  }

  by_age = trail.filter(id => id.edition == newest.story().edition and printed.has(id))
  recent = by_age[max(by_age.size - printed_per_edition, 0)..]
  expired = Set.of(by_age.filter(id => not recent.has(id)))
  drafts.retain(
    draft => draft.story() != newest.story()
      and not draft.is_blank()
      and not expired.has(draft.story())
  )
  drafts.push(newest)
}
