// The headlines that the player has printed, which are kept in the browser.
import json { Json }
import storage
import ./news/story { StoryId }

pub data Clipping { key id: StoryId, headline: Text }
Clipping is Json

live saved = storage.slot("clippings", List<Clipping>())
pub live newest_first = @saved.value.reversed()
pub live printed = Set.of(@saved.value.map(clipping => clipping.id))

pub fn read_again() { @saved.read_again() }

pub fn add(clipping: Clipping) {
  @saved.change(clippings => {
    if clippings.all(other => other.id != clipping.id) { clippings.push(clipping) }
  })
}
