// The iron frame, which printers call a chase, and the type that's set in it.
import ../carry
import ../cursor
import ../game
import ../hand
import ../hinting
import ../measuring { columns_across }
import ../pencil
import ../pointing
import ../rules/frame { Move }
import ./glyphs { Metal }
import ./pencil_notes { LineNotes }

pub view Chase() {
  <div class="chase" class.solved={game.is_solved} id="chase" tabindex="-1">
    for at in 0..game.frame.rows.size { <FrameLine at={at}/> }
    <div class="ruler" aria-hidden="true">
      for column in 0..game.puzzle.width {
        <span class.probed={game.puzzle.probes.has(column)}>"{column + 1}"</span>
      }
    </div>
  </div>
}

view FrameLine(at: Int) {
  live is_target = hand.held?.row == at

  fn aim(event: PointerEvent) {
    if @is_target and not carry.drag.is_lifted { hand.aim(columns_across(event.client_x)) }
  }

  <div
    class="line"
    class.target={@is_target}
    id="line-{at}"
    role="presentation"
    on.pointermove={aim(event)}
    on.pointerleave={if not carry.drag.is_lifted { hand.aim(none) }}
    on.click={pointing.click_line(at, event)}
  >
    for move in game.frame.moves().sorted_by(move => move.start)
        if move.id.row == at
        key move.id.index {
      <SetPiece move={move}/>
    }
    <LineNotes row={at}/>
    if cursor.is_shown
        and cursor.row == at
        and hand.held is none
        and not pencil.is_on
        and not game.is_solved {
      <div class="cursor" style.--start={cursor.column}></div>
    }
    if hinting.hint is some(:forced(step)) and step.move.id.row == at {
      <div class="outline" style.--start={step.move.start}>
        <Metal piece={game.frame.piece(step.move.id)}/>
      </div>
    }
    if @is_target and hand.landing is some(move) {
      <div class="preview" style.--start={move.start}>
        <Metal piece={game.frame.piece(move.id)}/>
      </div>
    }
  </div>
}

view SetPiece(move: Move) {
  live piece = game.frame.piece(move.id)
  live is_stray = game.tickets.any(
    ticket => @piece.covers(move.start, ticket.column) and ticket.strays.has(@piece.face)
  )

  <button
    class="plain set"
    class.stray={@is_stray}
    class.hinted={hinting.piece == move.id}
    style.--start={move.start}
    aria-label="{@piece.name()} in line {move.id.row + 1}, {@piece.span(move.start)}"
    aria-pressed={hand.held == move.id}
    on.click={pointing.click_piece(move, event)}
    on.pointerdown={if not pencil.is_on { carry.begin(move.id, event) }}
    class.lifted={carry.drag.is_lifted and hand.held == move.id}
  >
    <Metal piece={@piece}/>
  </button>
}
