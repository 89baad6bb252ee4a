// The workbench: the probes and the frame, with the trays beside them.
import browser
import ../carry
import ../game
import ../hand
import ../pencil
import ../pointing
import ./chase { Chase }
import ./face_picker { FacePicker, PencilStatus }
import ./glyphs { Metal }
import ./probes { Probes }
import ./trays { Trays }

pub view Bench() {
  <div
    class="bench"
    class.pencilling={pencil.is_on}
    id="bench"
    style.--columns={game.puzzle.width}
    style.--lines={game.puzzle.lines.size}
    on.mount={pointing.intercept_while_aiming(element)}
  >
    <div class="stone"><Probes tickets={game.tickets} notes={game.shown_notes}/><Chase/></div>
    <div class="case">
      if pencil.chosen is some(at) { <FacePicker at={at}/> }
      <Trays/>
    </div>
    <PencilStatus/>
    if carry.drag.is_lifted and hand.piece is some(piece) {
      <div
        class="carried"
        style.left="{carry.drag.pointer.x}px"
        style.top="{carry.drag.pointer.y}px"
        style.--grip={carry.grip}
      >
        <Metal piece={piece}/>
      </div>
    }
  </div>
}
