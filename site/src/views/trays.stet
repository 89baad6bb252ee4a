// The wooden case, with a tray of spilled pieces for each line.
import ../game
import ../rules/row { Row }
import ./glyphs { Metal }

pub view Trays() {
  <div class="trays">
    for at, row in game.frame.rows key at { <Tray at={at} row={row}/> }
  </div>
}

view Tray(at: Int, row: Row) {
  <div class="tray" id="tray-{at}" role="group" aria-label="Tray {at + 1}">
    <span class="tray-number" aria-hidden="true">"{at + 1}"</span>
    for index, piece in row.pieces key index {
      <div class="loose" role="img" aria-label="{piece.name()} in tray {at + 1}">
        <Metal piece={piece}/>
      </div>
    }
  </div>
}
