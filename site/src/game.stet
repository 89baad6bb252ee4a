// The story that's on the bench, and how far the player has got with it.
import extra/undo
import ./news/story { StoryId, write_story }
import ./rules/frame { Frame, Move, PieceId }
import ./rules/reports { report }

pub var id = StoryId { edition: :morning, number: 1 }
pub live story = write_story(@id)
pub live puzzle = @story.puzzle
pub var frame = Frame.spilled(@puzzle.lines, @puzzle.width)
pub var history = undo.History<Frame>.new()

// This counts the changes to the frame.
pub var revision = 0

pub live reports = @puzzle.probes.map(column => report(@puzzle.lines, column, @frame))
pub live is_solved = @frame.lines() is some(lines) and @puzzle.accepts(lines)

pub fn set(move: Move) { change(it => it.set(move)) }

pub fn lift(piece: PieceId) { change(it => it.lift(piece)) }

pub fn clear() { change(it => it.clear()) }

pub fn undo_step() {
  if @history.undo(edit @frame) { note_change() }
}

pub fn redo_step() {
  if @history.redo(edit @frame) { note_change() }
}

fn change(make_change: fn(edit Frame)) {
  var changed = @frame
  make_change(edit changed)
  if changed == @frame { return }
  @history.record(@frame)
  @frame = changed
  note_change()
}

fn note_change() { @revision += 1 }
