// The workbench: the probes and the frame, with the trays beside them.
import ../game
import ./chase { Chase }
import ./probes { Probes }
import ./trays { Trays }

pub view Bench() {
  <div class="bench" style.--columns={game.puzzle.width} style.--lines={game.puzzle.lines.size}>
    <div class="stone"><Probes/><Chase/></div>
    <Trays/>
  </div>
}
