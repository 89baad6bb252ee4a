// A story's address, which gives anyone who follows it the same puzzle, and may carry work on it.
import browser
import router
import widgets/toasts
import ./news/story { Edition, StoryId, read_story_number }
import ./rules/puzzle { Puzzle }
import ./rules/shorthand { read_work, write_work }
import ./rules/work { Work }

pub fn story_in_address() -> StoryId? {
  edition = try Edition.from_name(try router.query("edition"))
  StoryId { edition, number: try read_story_number(try router.query("story")) }
}

// Work means nothing without its story.
pub fn shorthand_in_address() -> Text? {
  if story_in_address() is none { none } else { router.query("work") }
}

// The address has an edition or a story, and yet names none.
pub fn is_broken() -> Bool {
  story_in_address() is none and ["edition", "story"].any(name => router.query(name) is not none)
}

pub fn show_in_address(id: StoryId) {
  router.replace("?edition={id.edition.name}&story={id.number}")
}

fn puzzle_query(id: StoryId) -> Text { "?edition={id.edition.name}&story={id.number}" }

// The work comes last, so that a link that's cut short still names its story.
fn work_query(id: StoryId, puzzle: Puzzle, work: Work) -> Text {
  claim result.size <= 400

  "{puzzle_query(id)}&work={write_work(puzzle, story_name(id), work)}"
}

pub fn work_from(id: StoryId, puzzle: Puzzle, shorthand: Str) -> Work? {
  read_work(puzzle, story_name(id), shorthand)
}

fn story_name(id: StoryId) -> Text { "{id.edition.name} {id.number}" }

// The clipboard is behind a port of our own, so that a test can have it refuse.
pub port Copier {
  write(text: Str) within forever -> copied | refused
}

pub data BrowserCopier {}

pub BrowserCopier is Copier {
  fn write(self, text: Str) -> Copier.write {
    if await Clipboard.write(text) { :copied } else { :refused }
  }
}

pub fn copy_link(id: StoryId) {
  await copy_query(puzzle_query(id), "The link gives the puzzle, and not its answer.")
}

pub fn copy_work(id: StoryId, puzzle: Puzzle, work: Work) {
  await copy_query(work_query(id, puzzle, work), "The link has your pieces and notes.")
}

fn copy_query(query: Str, description: Str) {
  here = window.location
  link = "{here.origin}{here.pathname}{query}"
  if await Copier.write(link) == :copied {
    toasts.show("Copied. {description}", kind: :success)
  } else {
    toasts.show(
      "This browser wouldn’t copy the link, which is {link}",
      kind: :warning,
      duration: 0s,
    )
  }
}
