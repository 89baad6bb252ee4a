// The newspaper that comes off the press.
import icons { Icon }
import widgets/dialog
import ../desk
import ../game
import ../news/article { Article, write_article }
import ../press
import ../rules/pieces { Line }
import ./glyphs { Inked }

pub view FrontPage(headline: [Line]) {
  live text = write_article(game.id, game.story.event)

  <dialog.Dialog class="printout" aria-label="The front page" on.close={press.put_down()}>
    <article class="paper" tabindex="-1" autofocus>
      <Masthead weather={@text.weather}/>
      <h3 class="headline" style.--columns={game.puzzle.width} style.--lines={headline.size}>
        for at, line in headline key at { <Inked line={line}/> }
      </h3>
      if game.is_solved { <Body text={@text}/> } else { <Rejection/> }
    </article>
    <div class="actions">
      <button on.click={press.put_down()}>"Back to the frame"</button>
      if game.is_solved {
        <button class="wide-only" on.click={Window.print()}>
          <Icon name={icons.printer}/>"Print on paper"
        </button>
        <button class="primary" on.click={desk.leaf(1)}>"Next story"</button>
      }
    </div>
  </dialog.Dialog>
}

view Masthead(weather: Str) {
  <h2 class="nameplate">"The Daily Quoin"</h2>
  <p class="folio">
    <span>"{game.id.edition.title} edition, No. {game.id.number}"</span>
    <span>"Weather: {weather}"</span>
    <span class="wide-only">"One penny"</span>
  </p>
}

view Body(text: Article) {
  <p class="deck">{text.deck}</p>
  <div class="body">
    <figure>
      <div class="engraving" aria-hidden="true">
        <span>{game.story.event.subject.picture}</span>
      </div>
      <figcaption>{text.caption}</figcaption>
    </figure>
    <div class="report">
      <p class="byline">{text.byline}</p>
      for paragraph in text.paragraphs { <p>{paragraph}</p> }
    </div>
    <aside>
      <p class="advertisement"><b>"For sale"</b>{text.advertisement}</p>
      <p><b>"Correction"</b>{text.correction}</p>
    </aside>
  </div>
}

view Rejection() {
  live objections = game.reports.count(report => report.verdict() == :broken)

  <p class="stamp">"Misprint"</p>
  <p class="deck">
    "The editor has fainted. {@objections.with_noun("probe disagrees", "probes disagree")} with this."
  </p>
}
