// The story that's on the bench, and how far the player has got with it.
import ./news/story { StoryId, write_story }
import ./rules/frame { Frame, Move, PieceId }
import ./rules/reports { report }

pub var id = StoryId { edition: :morning, number: 1 }
pub live story = write_story(@id)
pub live puzzle = @story.puzzle
pub var frame = Frame.spilled(@puzzle.lines, @puzzle.width)
pub live reports = @puzzle.probes.map(column => report(@puzzle.lines, column, @frame))
pub live is_solved = @frame.lines() is some(lines) and @puzzle.accepts(lines)

pub fn set(move: Move) { @frame.set(move) }

pub fn lift(piece: PieceId) { @frame.lift(piece) }
