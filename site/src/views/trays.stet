// The wooden case, with a tray of spilled pieces for each line.
import ../carry
import ../game
import ../hand
import ../hinting
import ../rules/frame { PieceId }
import ../rules/pieces { Piece }
import ../rules/row { Row }
import ./glyphs { Metal }

pub view Trays() {
  <div class="trays">
    for at, row in game.frame.rows key at { <Tray at={at} row={row}/> }
  </div>
}

view Tray(at: Int, row: Row) {
  <div
    class="tray"
    id="tray-{at}"
    role="presentation"
    on.click={if hand.held is some(id) { hand.put_back(id) }}
  >
    <span class="tray-number" aria-hidden="true">"{at + 1}"</span>
    for index, piece in row.pieces key index {
      if row.starts[index] is none {
        <LoosePiece id={PieceId { row: at, index }} piece={piece}/>
      } else {
        // A piece leaves its shadow behind, so that the others stay where they were.
        <div class="gone"><Metal piece={piece}/></div>
      }
    }
  </div>
}

view LoosePiece(id: PieceId, piece: Piece) {
  fn choose(event: PointerEvent) {
    event.stop_propagation()
    hand.toggle(id)
  }

  <button
    class="plain loose"
    class.hinted={hinting.piece == id}
    style.--tilt={(id.row * 2 + id.index * 3) % 5 - 2}
    aria-label="{piece.name()} in tray {id.row + 1}"
    aria-description="{piece.width.with_noun("unit", "units")} wide"
    aria-pressed={hand.held == id}
    on.click={choose(event)}
    on.pointerdown={carry.begin(id, event)}
    class.lifted={carry.drag.is_lifted and hand.held == id}
  >
    <Metal piece={piece}/>
  </button>
}
