import widgets/tabs
import widgets/toasts
import widgets/tooltips
import ./drafts
import ./game
import ./handover
import ./keys
import ./links { BrowserCopier, Copier }
import ./press
import ./views/bench { Bench }
import ./views/coach { Coach }
import ./views/front_page { FrontPage }
import ./views/header { Header }
import ./views/offer { Offer }
import ./views/toolbar { Toolbar }

with Copier = BrowserCopier {}

// Only a move or a note files a draft. A browser has no lock on its storage, so anything that a tab
// did by itself, as it opened or woke, could save over the player's latest move in another. Putting
// back what a crash took is the one write that this doesn't cover.
claim never uses drafts.file except [game.change, game.undo_step, game.redo_step]

view Page() {
  <div class="shop dark" on.keydown={keys.press(event)}>
    <Header/>
    <main><tabs.Panel id="editions"><Bench key={game.id}/><Coach/><Toolbar/></tabs.Panel></main>
    if press.printout is some(printout) { <FrontPage printout={printout}/> }
    if handover.offered is some(work) { <Offer work={work}/> }
    <toasts.ToastList/>
    <tooltips.Tooltips/>
  </div>
}
