import widgets/toasts
import ./keys
import ./rules/pieces { spell }
import ./views/bench { Bench }
import ./views/coach { Coach }
import ./views/glyphs { Inked }
import ./views/toolbar { Toolbar }

view Page() {
  <div class="shop dark" on.keydown={keys.press(event)}>
    <header><h1><Inked line={spell("LINES1OF1HOT1TYPE")}/></h1></header>
    <main><Bench/><Coach/><Toolbar/></main>
    <toasts.ToastList/>
  </div>
}
