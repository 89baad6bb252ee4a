// The player's work on each story, which is kept in the browser.
import json { Json }
import storage
import ./archive
import ./game
import ./news/story { Edition, StoryId }
import ./rules/frame { Move }

const printed_per_edition = 50

data Draft { id: StoryId, moves: List<Move> }
Draft is Json

// The story that was touched last is at the end.
live saved = storage.slot("drafts", List<Draft>(), on.outside_change: game.catch_up())

// A tab that the browser has put to sleep doesn't hear what others save.
task read_on_waking {
  loop {
    await Window.wait_for(["visibilitychange"])
    @saved.read_again()
  }
}

pub fn latest() -> StoryId { @saved.value.last()?.id else latest_in(:morning) }

pub fn latest_in(edition: Edition) -> StoryId {
  @saved.value.last_where(draft => draft.id.edition == edition)?.id
    else StoryId { edition, number: 1 }
}

pub fn moves_in(id: StoryId) -> List<Move> { find_moves(@saved.value, id) }

fn find_moves(drafts: [Draft], id: StoryId) -> List<Move> {
  drafts.first_where(draft => draft.id == id)?.moves else []
}

pub fn save(id: StoryId, moves: List<Move>) {
  printed = archive.printed
  @saved.change(drafts => file(edit drafts, Draft { id, moves }, printed))
}

// Makes a story the one that was touched last, and leaves its pieces as they were saved.
pub fn touch(id: StoryId) {
  printed = archive.printed
  @saved.change(drafts => refile(edit drafts, id, printed))
}

fn refile(edit drafts: List<Draft>, id: StoryId, printed: Set<StoryId>) {
  claim drafts.last()?.id == id
  claim find_moves(drafts, id) == find_moves(old drafts, id)

  file(edit drafts, Draft { id, moves: find_moves(drafts, id) }, printed)
}

fn file(edit drafts: List<Draft>, newest: Draft, printed: Set<StoryId>) {
  claim drafts.last() == newest

  // Work on a story that hasn't been printed is never lost to another story's.
  claim every draft in old drafts {
    drafts.has(draft) or draft.moves.is_empty() or draft.id == newest.id or printed.has(draft.id)
  }

  // Only an edition's oldest printed draft goes, to make way for another when it already has 50.
  spec others = (old drafts).filter(
    draft => draft.is_printed_in(newest.id.edition, printed) and draft.id != newest.id
  )
  spec needs_room =
    newest.is_printed_in(newest.id.edition, printed) and others.size >= printed_per_edition
  claim every draft in old drafts {
    drafts.has(draft)
      or draft.moves.is_empty()
      or draft.id == newest.id
      or (needs_room and others.first() == draft)
  }

  // An empty draft only marks the player's place in an edition, so leafing past stories uses no
  // room.
  edition = newest.id.edition
  drafts.retain(
    draft => draft.id != newest.id and not (draft.id.edition == edition and draft.moves.is_empty())
  )
  drafts.push(newest)
  if newest.is_printed_in(edition, printed)
      and drafts.count(draft => draft.is_printed_in(edition, printed)) > printed_per_edition
      and drafts.find_where(draft => draft.is_printed_in(edition, printed)) is some(oldest) {
    _ = drafts.remove(oldest)
  }
}

// An empty draft doesn't count, since it would push out a real one and keep nothing.
fn Draft.is_printed_in(self, edition: Edition, printed: Set<StoryId>) -> Bool {
  @id.edition == edition and not @moves.is_empty() and printed.has(@id)
}
