// The newspaper that comes off the press.
import icons { Icon }
import widgets/dialog
import ../desk
import ../game
import ../links
import ../news/article { write_article }
import ../news/story { Story, StoryId }
import ../press { Printout }
import ../rules/pieces { Line }
import ./glyphs { Inked }

pub view FrontPage(printout: Printout) {
  <dialog.Dialog class="printout" aria-label="The front page" on.close={press.put_down()}>
    <article class="paper">
      match printout.outcome {
        :correct(story) => <Issue id={printout.id} story={story}/>
        :misprint(lines, columns) => <Misprint id={printout.id} lines={lines} columns={columns}/>
      }
    </article>
    <Actions printout={printout}/>
  </dialog.Dialog>
}

view Issue(id: StoryId, story: Story) {
  live text = write_article(id, story.event)

  <Masthead id={id} weather={@text.weather}/>
  <Headline lines={story.headline} width={id.edition.width}/>
  <p class="deck">{@text.deck}</p>
  <div class="body">
    <figure>
      <div class="engraving" aria-hidden="true"><span>{story.event.subject.picture}</span></div>
      <figcaption>{@text.caption}</figcaption>
    </figure>
    <div class="report">
      <p class="byline">{@text.byline}</p>
      for paragraph in @text.paragraphs { <p>{paragraph}</p> }
    </div>
    <aside>
      <p class="advertisement"><b>"For sale"</b>{@text.advertisement}</p>
      <p><b>"Correction"</b>{@text.correction}</p>
    </aside>
  </div>
}

view Misprint(id: StoryId, lines: [Line], columns: [Int]) {
  <Masthead id={id} weather="Stormy in the editor’s office."/>
  <Headline lines={lines} width={id.edition.width}/>
  <p class="stamp">"Misprint"</p>
  <p class="deck">"The editor has fainted. {objection(columns)}"</p>
}

fn objection(columns: [Int]) -> Text {
  numbers = columns.map(column => "{column + 1}")
  last = numbers.last() else panic("a misprint always has a red ticket")
  if numbers.size == 1 { return "1 probe disagrees with this, in column {last}." }
  others = numbers[..numbers.size - 1].join(", ")
  "{numbers.size} probes disagree with this, in columns {others} and {last}."
}

view Masthead(id: StoryId, weather: Str) {
  <h2 class="nameplate" tabindex="-1" autofocus>"The Daily Quoin"</h2>
  <p class="folio">
    <span>"{id.edition.title} edition, No. {id.number}"</span>
    <span>"Weather: {weather}"</span>
    <span class="wide-only">"One penny"</span>
  </p>
}

view Headline(lines: [Line], width: Int) {
  <h3 class="headline" style.--columns={width} style.--lines={lines.size}>
    for at, line in lines key at { <Inked line={line}/> }
  </h3>
}

view Actions(printout: Printout) {
  <div class="actions">
    <button on.click={press.put_down()}>"Put it down"</button>
    if printout.outcome is :correct(_) {
      <button class="wide-only" on.click={Window.print()}>
        <Icon name={icons.printer}/>"Print on paper"
      </button>
      <button on.click={await links.copy_link(printout.id)}>"Copy puzzle link"</button>
      if printout.id == game.id and game.id.plus(1) is not none {
        <button class="primary" on.click={desk.leaf(1)}>"Next story"</button>
      }
    }
  </div>
}
