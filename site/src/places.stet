// The stories that the player has lately opened, worked on or printed, in any tab.
import storage
import ./archive
import ./drafts
import ./news/story { Edition, StoryId }
import ./saving

const key = "places"

// The story that was touched last is at the end. Earlier releases kept the drafts in that order.
live slot = storage.slot(key, drafts.stories_in_piece_drafts)
live saved = saving.list(@slot, key, drafts.stories_in_piece_drafts)
pub live trail = @saved.entries

pub fn read_again() { @saved.read_again() }

pub fn latest() -> StoryId { @trail.last() else latest_in(:morning) }

pub fn latest_in(edition: Edition) -> StoryId { place_in(@trail, edition) }

fn place_in(trail: [StoryId], edition: Edition) -> StoryId {
  trail.last_where(id => id.edition == edition) else StoryId { edition, number: 1 }
}

pub fn mark(id: StoryId) {
  printed = archive.printed
  @saved.save(id, trail => extend(edit trail, id, printed))
}

// An edition needs only its place, and the order of its printed stories, so leafing uses no room.
fn extend(edit trail: List<StoryId>, newest: StoryId, printed: Set<StoryId>) {
  claim trail.last() == newest
  claim every id in old trail {
    trail.has(id) or (id.edition == newest.edition and not printed.has(id))
  }

  // Every other edition keeps its place.
  claim every edition: Edition {
    edition == newest.edition or place_in(trail, edition) == place_in(old trail, edition)
  }

  trail.retain(id => id != newest and (id.edition != newest.edition or printed.has(id)))
  trail.push(newest)
}
