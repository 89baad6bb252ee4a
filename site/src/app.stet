import ./carry
import ./rules/pieces { spell }
import ./views/bench { Bench }
import ./views/coach { Coach }
import ./views/glyphs { Inked }

view Page() {
  <div class="shop dark" on.keydown.escape={carry.abandon()}>
    <header><h1><Inked line={spell("LINES1OF1HOT1TYPE")}/></h1></header>
    <main><Bench/><Coach/></main>
  </div>
}
