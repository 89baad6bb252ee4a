// The work on recent stories, which is kept in the browser.
import json { Json }
import storage
import ./archive
import ./game
import ./news/story { Edition, StoryId }
import ./rules/frame { Move }

const drafts_per_edition = 50

data Draft { id: StoryId, moves: List<Move> }
Draft is Json

// The story that was touched last is at the end.
live saved = storage.slot("drafts", List<Draft>(), on.outside_change: game.catch_up())

// A tab that the browser has put to sleep doesn't hear what others save.
task read_on_waking {
  loop {
    await Window.wait_for(["visibilitychange"])
    @saved.read_again()
  }
}

pub fn latest() -> StoryId { @saved.value.last()?.id else latest_in(:morning) }

pub fn latest_in(edition: Edition) -> StoryId {
  @saved.value.last_where(draft => draft.id.edition == edition)?.id
    else StoryId { edition, number: 1 }
}

pub fn moves_in(id: StoryId) -> List<Move> {
  @saved.value.first_where(draft => draft.id == id)?.moves else []
}

pub fn save(id: StoryId, moves: List<Move>) {
  printed = archive.printed
  @saved.change(drafts => file(edit drafts, Draft { id, moves }, printed))
}

fn file(edit drafts: List<Draft>, newest: Draft, printed: Set<StoryId>) {
  claim drafts.last() == newest

  // Work on a story that hasn't been printed is never lost to another story's.
  claim every draft in old drafts {
    drafts.has(draft) or draft.moves.is_empty() or draft.id == newest.id or printed.has(draft.id)
  }

  // Other work is only given up for new work in its edition, and only if there's no room for both.
  spec others =
    (old drafts).count(draft => draft.is_work_in(newest.id.edition) and draft.id != newest.id)
  spec needs_room = not newest.moves.is_empty() and others >= drafts_per_edition
  claim every draft in old drafts {
    drafts.has(draft)
      or draft.moves.is_empty()
      or draft.id == newest.id
      or (needs_room and draft.id.edition == newest.id.edition)
  }

  // An empty draft only marks the player's place in an edition, so leafing past stories uses no
  // room.
  drafts.retain(
    draft => draft.id != newest.id
      and not (draft.id.edition == newest.id.edition and draft.moves.is_empty())
  )
  drafts.push(newest)
  if newest.moves.is_empty() { return }
  edition = newest.id.edition
  if drafts.count(draft => draft.is_work_in(edition)) > drafts_per_edition
      and drafts.find_where(draft => draft.is_work_in(edition)) is some(oldest) {
    _ = drafts.remove(oldest)
  }
}

fn Draft.is_work_in(self, edition: Edition) -> Bool {
  @id.edition == edition and not @moves.is_empty()
}
