import widgets/tabs
import widgets/toasts
import widgets/tooltips
import ./game
import ./keys
import ./press
import ./views/bench { Bench }
import ./views/coach { Coach }
import ./views/front_page { FrontPage }
import ./views/header { Header }
import ./views/toolbar { Toolbar }

view Page() {
  <div class="shop dark" on.keydown={keys.press(event)}>
    <Header/>
    <main><tabs.Panel id="editions"><Bench key={game.id}/><Coach/><Toolbar/></tabs.Panel></main>
    if press.printout is some(printout) { <FrontPage printout={printout}/> }
    <toasts.ToastList/>
    <tooltips.Tooltips/>
  </div>
}
