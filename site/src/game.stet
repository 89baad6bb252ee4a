// The story that's on the bench, and how far the player has got with it.
import extra/undo
import ./archive
import ./drafts
import ./links
import ./news/story { StoryId, write_story }
import ./places
import ./rules/clashes
import ./rules/frame { Move, PieceId }
import ./rules/notes { Crossing }
import ./rules/play
import ./rules/work { Work }

pub var id = links.story_in_address() else places.latest()
pub live story = write_story(@id)
pub live puzzle = @story.puzzle

live saved_work = drafts.work_on(@id, @puzzle)
pub var work = @saved_work
pub live frame = @work.frame
pub live notes = @work.notes
pub var history = undo.History<Work>.new()

// Only the history has the work that Carry on replaced, so from then on it forgets nothing.
var has_carried_on = false

// This counts the changes to the work.
pub var revision = 0

pub live tickets = play.tickets(@puzzle, @frame)
pub live is_solved = play.is_solved(@puzzle, @frame)
pub live shown_notes = clashes.shown_notes(@puzzle, @frame, @notes)

// The proofs about tickets, hints and the press take this as given.
tested claim play.belong_together(@puzzle, @frame)

// A change saves the whole of the work, so work that lagged behind its draft would erase some.
tested claim @work == @saved_work

pub fn open(next: StoryId) {
  @id = next
  @work = @saved_work
  @history = undo.History<Work>.new()
  @has_carried_on = false
  @revision += 1
}

// Another tab may change this story's draft, and so may putting back what a crash took.
task follow_draft {
  restart on @saved_work

  catch_up()
}

// Pieces and notes are saved apart, so a change to each is taken in by itself.
pub fn catch_up() {
  take_in(Work { frame: @saved_work.frame, notes: @notes })
  take_in(@saved_work)
}

// Undo starts afresh, or it would erase work that was done elsewhere. After Carry on that work is a
// step instead, which Redo can return.
fn take_in(newer: Work) {
  if newer == @work { return }
  if @has_carried_on { @history.record(@work) } else { @history.clear() }
  @work = newer
  @revision += 1
}

pub fn set(move: Move) { change(it => it.frame.set(move)) }

pub fn lift(piece: PieceId) { change(it => it.frame.lift(piece)) }

pub fn toggle_note(at: Crossing, face: Char) { change(it => it.notes.toggle(@puzzle, at, face)) }

pub fn rub_out(at: Crossing) { change(it => it.notes.rub_out(at)) }

pub fn clear() { change(it => it.clear()) }

// Puts other work on this story in place of the player's, as one step.
pub fn take_up(other: Work) {
  if not @has_carried_on { @history = undo.History<Work>.new(max_steps: Size.largest()) }
  @has_carried_on = true
  change(it => it = other)
}

pub fn undo_step() {
  if @history.undo(edit @work) { keep_change() }
}

pub fn redo_step() {
  if @history.redo(edit @work) { keep_change() }
}

fn change(make_change: fn(edit Work)) {
  var changed = @work
  make_change(edit changed)
  if changed == @work { return }
  @history.record(@work)
  @work = changed
  keep_change()
}

fn keep_change() {
  @revision += 1
  places.mark(@id)
  drafts.save(@id, @work, places.trail)

  // A back issue is only saved as it's printed. If storage was full then, each change tries again.
  archive.save_backlog()
}
