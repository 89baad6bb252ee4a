import widgets/toasts
import ./keys
import ./press
import ./rules/pieces { spell }
import ./views/bench { Bench }
import ./views/coach { Coach }
import ./views/front_page { FrontPage }
import ./views/glyphs { Inked }
import ./views/toolbar { Toolbar }

view Page() {
  <div class="shop dark" on.keydown={keys.press(event)}>
    <header><h1><Inked line={spell("LINES1OF1HOT1TYPE")}/></h1></header>
    <main><Bench/><Coach/><Toolbar/></main>
    if press.printout is some(headline) { <FrontPage headline={headline}/> }
    <toasts.ToastList/>
  </div>
}
