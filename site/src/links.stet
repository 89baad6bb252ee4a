// A story's address, which gives anyone who follows it the same puzzle.
import router
import ./news/story { Edition, StoryId, StoryNumber }

pub fn story_in_address() -> StoryId? {
  edition = try Edition.from_name(try router.query("edition"))
  number = try (try router.query("story")).to_int()
  StoryId { edition, number: try StoryNumber.of(number) }
}

pub fn show_in_address(id: StoryId) {
  router.replace("?edition={id.edition.name}&story={id.number}")
}
