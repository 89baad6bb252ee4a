import icons { Icon }
import ../game
import ../hinting
import ../keys
import ../links
import ../pencil
import ../press

pub view Toolbar() {
  <div class="toolbar">
    <button class="ghost" disabled={not game.history.can_undo()} on.click={keys.run(:undo)}>
      <Icon name={icons.undo_2}/><span>"Undo"</span>
    </button>
    <button class="ghost" disabled={not game.history.can_redo()} on.click={keys.run(:redo)}>
      <Icon name={icons.redo_2}/><span>"Redo"</span>
    </button>
    <button class="ghost" disabled={game.work.is_untouched()} on.click={keys.run(:clear)}>
      <Icon name={icons.eraser}/><span>"Clear"</span>
    </button>
    <button class="ghost" aria-pressed={pencil.is_on} on.click={keys.run(:pencil)}>
      <Icon name={icons.pencil}/><span>"Pencil"</span>
    </button>
    <button
      class="ghost"
      disabled={game.work.is_untouched()}
      on.click={await links.copy_work(game.id, game.puzzle, game.work)}
    >
      <Icon name={icons.link}/><span>"Copy my work"</span>
    </button>
    <button class="hint" disabled={game.is_solved} on.click={hinting.press()}>
      <Icon name={icons.lightbulb}/>
      match hinting.hint {
        none => "Hint"
        some(:misplaced(_)) => "Lift it"
        some(:wrong_note(_)) => "Rub it out"
        some(:forced(_)) => "Set it"
      }
    </button>
    <button
      class="primary"
      class.ready={game.is_solved}
      disabled={game.frame.loose_count() > 0}
      on.click={press.print()}
    >
      <Icon name={icons.stamp}/>"Print"
    </button>
  </div>
}
