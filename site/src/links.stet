// A story's address, which gives anyone who follows it the same puzzle.
import browser
import router
import widgets/toasts
import ./news/story { Edition, StoryId, read_story_number }

pub fn story_in_address() -> StoryId? {
  edition = try Edition.from_name(try router.query("edition"))
  StoryId { edition, number: try read_story_number(try router.query("story")) }
}

// The address has an edition or a story, and yet names none.
pub fn is_broken() -> Bool {
  story_in_address() is none and ["edition", "story"].any(name => router.query(name) is not none)
}

pub fn show_in_address(id: StoryId) {
  router.replace("?edition={id.edition.name}&story={id.number}")
}

pub fn copy_link(id: StoryId) {
  here = window.location
  link = "{here.origin}{here.pathname}?edition={id.edition.name}&story={id.number}"
  if await Clipboard.write(link) {
    toasts.show("Copied. The link gives the puzzle, and not its answer.", kind: :success)
  } else {
    toasts.show(
      "This browser wouldn’t copy the link, which is {link}",
      kind: :warning,
      duration: 0s,
    )
  }
}
