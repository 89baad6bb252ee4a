// Lists that have an entry for each story, as the drafts, the back issues and the places do.
import ./news/story { StoryId }

pub trait Filed {
  story(self) -> StoryId uses nothing
  is_blank(self) -> Bool uses nothing
}

StoryId is Filed {
  fn story(self) -> StoryId { self }
  fn is_blank(self) -> Bool { false }
}

// A blank entry counts as none.
pub fn entry_for<T: Filed + Copy + Owned>(entries: [T], id: StoryId) -> T? {
  entries.first_where(entry => entry.story() == id and not entry.is_blank())
}

pub fn lay_over<T: Filed + Copy + Equal + Owned>(entries: [T], take newer: List<T>) -> List<T> {
  claim every entry in newer { result.has(entry) }

  // What's saved on any other story is kept.
  claim every entry in entries {
    result.has(entry) or any other in newer { other.story() == entry.story() }
  }

  entries.filter(entry => newer.all(other => other.story() != entry.story())) + newer
}
