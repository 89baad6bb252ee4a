// The story that's on the bench, and how far the player has got with it.
import extra/undo
import ./drafts
import ./links
import ./news/story { StoryId, write_story }
import ./places
import ./rules/frame { Frame, Move, PieceId }
import ./rules/play

pub var id = links.story_in_address() else places.latest()
pub live story = write_story(@id)
pub live puzzle = @story.puzzle
pub var frame = saved_frame()
pub var history = undo.History<Frame>.new()

// This counts the changes to the frame.
pub var revision = 0

pub live reports = play.tickets(@puzzle, @frame)
pub live is_solved = play.is_solved(@puzzle, @frame)

// The proofs about tickets, hints and the press take this as given.
tested claim play.belong_together(@puzzle, @frame)

// A move saves the whole frame, so one that lagged behind its draft would erase some work.
tested claim @frame == saved_frame()

pub fn open(next: StoryId) {
  @id = next
  @frame = saved_frame()
  @history.clear()
  @revision += 1
}

// Takes up what another tab has done to this story. Undo starts afresh, or it would erase that.
pub fn catch_up() {
  saved = saved_frame()
  if saved == @frame { return }
  @frame = saved
  @history.clear()
  @revision += 1
}

fn saved_frame() -> Frame {
  Frame.restored(@puzzle.lines, @puzzle.width, drafts.moves_in(@id))
}

pub fn set(move: Move) { change(it => it.set(move)) }

pub fn lift(piece: PieceId) { change(it => it.lift(piece)) }

pub fn clear() { change(it => it.clear()) }

pub fn undo_step() {
  if @history.undo(edit @frame) { note_change() }
}

pub fn redo_step() {
  if @history.redo(edit @frame) { note_change() }
}

fn change(make_change: fn(edit Frame)) {
  var changed = @frame
  make_change(edit changed)
  if changed == @frame { return }
  @history.record(@frame)
  @frame = changed
  note_change()
}

fn note_change() {
  @revision += 1
  places.mark(@id)
  drafts.save(@id, @frame.moves(), places.trail)
}
