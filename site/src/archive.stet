// The headlines that the player has printed, which are kept in the browser.
import json { Json }
import storage
import ./filed { Filed }
import ./news/story { StoryId }
import ./saving

pub data Clipping { key id: StoryId, headline: Text }
Clipping is Json

Clipping is Filed {
  fn story(self) -> StoryId { @id }
  fn is_blank(self) -> Bool { false }
}

const key = "clippings"

live slot = storage.slot(key, List<Clipping>())
live saved = saving.list(@slot, key, [])
pub live newest_first = @saved.entries.reversed()
pub live printed = Set.of(@saved.entries.map(clipping => clipping.id))

pub fn read_again() { @saved.read_again() }

pub fn save_backlog() { @saved.save_backlog() }

pub fn add(clipping: Clipping) {
  @saved.save(clipping, clippings => {
    if clippings.all(other => other.id != clipping.id) { clippings.push(clipping) }
  })
}
