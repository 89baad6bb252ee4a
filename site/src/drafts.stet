// The player's work on each story, which is kept in the browser.
import json { Json }
import storage
import ./archive
import ./filed { Filed }
import ./news/story { StoryId }
import ./rules/frame { Move }
import ./rules/notes { Note }
import ./saving

const printed_per_edition = 50
const pieces_key = "drafts"
const notes_key = "notes"

data Draft { id: StoryId, moves: List<Move> }
data NoteDraft { id: StoryId, notes: List<Note> }
Draft is Json
NoteDraft is Json

// Pieces and notes are kept and dropped by the same rule.
Draft is Filed {
  fn story(self) -> StoryId { @id }
  fn is_blank(self) -> Bool { @moves.is_empty() }
}

NoteDraft is Filed {
  fn story(self) -> StoryId { @id }
  fn is_blank(self) -> Bool { @notes.is_empty() }
}

live pieces_slot = storage.slot(pieces_key, List<Draft>())
live saved = saving.list(@pieces_slot, pieces_key, [])

// A tab that's still running an earlier release writes "drafts" anew at each move, and would drop
// any notes that were in it.
live notes_slot = storage.slot(notes_key, List<NoteDraft>())
live saved_notes = saving.list(@notes_slot, notes_key, [])
pub live stories = @saved.entries.map(draft => draft.id)

pub fn read_again() {
  @saved.read_again()
  @saved_notes.read_again()
}

pub fn moves_in(id: StoryId) -> List<Move> {
  @saved.entries.first_where(draft => draft.id == id)?.moves else []
}

pub fn notes_in(id: StoryId) -> List<Note> {
  @saved_notes.entries.first_where(draft => draft.id == id)?.notes else []
}

// The trail has stories in the order that they were last touched.
pub fn save(id: StoryId, moves: List<Move>, notes: List<Note>, trail: List<StoryId>) {
  (draft, note_draft) = (Draft { id, moves }, NoteDraft { id, notes })
  printed = archive.printed
  @saved.save(draft, drafts => file(edit drafts, draft, printed, trail))
  @saved_notes.save(note_draft, drafts => file(edit drafts, note_draft, printed, trail))
}

fn file<T: Filed + Copy + Equal + Owned>(
  edit drafts: List<T>,
  newest: T,
  printed: Set<StoryId>,
  trail: [StoryId],
) {
  claim drafts.last() == newest

  // Work on a story that hasn't been printed is never lost to another story's.
  claim every draft in old drafts {
    drafts.has(draft)
      or draft.is_blank()
      or draft.story() == newest.story()
      or printed.has(draft.story())
  }

  // A printed draft only goes if it's of this edition, and 50 of its printed stories are later in
  // the trail, wherever it comes there.
  spec issues = trail.filter(id => id.edition == newest.story().edition and printed.has(id))
  claim every draft in old drafts {
    drafts.has(draft)
      or draft.is_blank()
      or draft.story() == newest.story()
      or (issues.has(draft.story()) and every at, id in issues {
        id != draft.story() or issues.size - 1 - at >= printed_per_edition
      })
  }

  by_age = trail.filter(id => id.edition == newest.story().edition and printed.has(id))
  recent = by_age[max(by_age.size - printed_per_edition, 0)..]
  expired = Set.of(by_age.filter(id => not recent.has(id)))
  drafts.retain(
    draft => draft.story() != newest.story()
      and not draft.is_blank()
      and not expired.has(draft.story())
  )
  drafts.push(newest)
}
