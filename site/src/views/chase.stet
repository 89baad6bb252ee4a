// The iron frame, which printers call a chase, and the type that's set in it.
import ../game
import ../rules/row { Row }
import ./glyphs { Metal }

pub view Chase() {
  <div class="chase">
    for at, row in game.frame.rows key at { <FrameLine at={at} row={row}/> }
    <div class="ruler" aria-hidden="true">
      for column in 0..game.puzzle.width {
        <span class.probed={game.puzzle.probes.has(column)}>"{column + 1}"</span>
      }
    </div>
  </div>
}

view FrameLine(at: Int, row: Row) {
  <div class="line" id="line-{at}" role="group" aria-label="Line {at + 1}">
    for index, piece in row.pieces key index {
      start = row.starts[index] else continue
      <div class="set" style.--start={start}><Metal piece={piece}/></div>
    }
  </div>
}
