// Asks whether to carry on from the work in a link.
//
// It isn't a `dialog.confirm`, since what it would replace can change in another tab while it
// waits.
import widgets/dialog
import ../game
import ../handover
import ../rules/work { Work }

pub view Offer(work: Work) {
  live has_own = not game.work.is_untouched()

  <dialog.AlertDialog aria-label="Work in this link" on.close={handover.decline()}>
    <div class="stack">
      <h2>"Carry on from this link?"</h2>
      <p>"It has {amount(work)} for {game.id.edition.title} No. {game.id.number}."</p>
      if @has_own {
        <p>
          "That would replace your own {amount(game.work)}. Undo can take it back, until you reload or leave the story."
        </p>
      }
      // A stray Enter mustn't replace the player's own work.
      <div class="row">
        <button class="end" autofocus={@has_own} on.click={handover.decline()}>
          if @has_own { "Keep my own" } else { "Start afresh" }
        </button>
        <button class="primary" autofocus={not @has_own} on.click={handover.accept()}>
          "Carry on"
        </button>
      </div>
    </div>
  </dialog.AlertDialog>
}

fn amount(work: Work) -> Text {
  (pieces, notes) = (work.frame.moves().size, work.notes.list().size)
  (of_pieces, of_notes) = (pieces.with_noun("piece", "pieces"), notes.with_noun("note", "notes"))
  match (pieces, notes) {
    (_, 0) => of_pieces
    (0, _) => of_notes
    else => "{of_pieces} and {of_notes}"
  }
}
