// The player's work on each story, which is kept in the browser.
import json { Json }
import storage
import ./archive
import ./game
import ./news/story { StoryId }
import ./rules/frame { Move }

const printed_per_edition = 50

data Draft { id: StoryId, moves: List<Move> }
Draft is Json

live saved = storage.slot("drafts", List<Draft>(), on.outside_change: game.catch_up())
pub live stories = @saved.value.map(draft => draft.id)

pub fn read_again() { @saved.read_again() }

pub fn moves_in(id: StoryId) -> List<Move> {
  @saved.value.first_where(draft => draft.id == id)?.moves else []
}

// The trail has stories in the order that they were last touched.
pub fn save(id: StoryId, moves: List<Move>, trail: List<StoryId>) {
  printed = archive.printed
  @saved.change(drafts => file(edit drafts, Draft { id, moves }, printed, trail))
}

fn file(edit drafts: List<Draft>, newest: Draft, printed: Set<StoryId>, trail: [StoryId]) {
  claim drafts.last() == newest

  // Work on a story that hasn't been printed is never lost to another story's.
  claim every draft in old drafts {
    drafts.has(draft) or draft.moves.is_empty() or draft.id == newest.id or printed.has(draft.id)
  }

  // A printed draft only goes if it's of this edition, and 50 of its printed stories are later in
  // the trail, wherever it comes there.
  spec issues = trail.filter(id => id.edition == newest.id.edition and printed.has(id))
  claim every draft in old drafts {
    drafts.has(draft)
      or draft.moves.is_empty()
      or draft.id == newest.id
      or (issues.has(draft.id) and every at, id in issues {
        id != draft.id or issues.size - 1 - at >= printed_per_edition
      })
  }

  by_age = trail.filter(id => id.edition == newest.id.edition and printed.has(id))
  recent = by_age[max(by_age.size - printed_per_edition, 0)..]
  expired = Set.of(by_age.filter(id => not recent.has(id)))
  drafts.retain(
    draft => draft.id != newest.id and not draft.moves.is_empty() and not expired.has(draft.id)
  )
  drafts.push(newest)
}
