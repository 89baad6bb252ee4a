// The story that's on the bench, and how far the player has got with it.
import ./news/story { StoryId, write_story }
import ./rules/frame { Frame }
import ./rules/reports { report }

pub var id = StoryId { edition: :morning, number: 1 }
pub live story = write_story(@id)
pub live puzzle = @story.puzzle
pub live frame = Frame.spilled(@puzzle.lines, @puzzle.width)
pub live reports = @puzzle.probes.map(column => report(@puzzle.lines, column, @frame))
