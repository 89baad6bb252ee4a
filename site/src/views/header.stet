import icons { Icon }
import widgets/tabs
import ../desk
import ../game
import ../news/story { Edition }
import ../places
import ../rules/pieces { spell }
import ./back_issues { BackIssues }
import ./glyphs { Inked }
import ./help { Help }
import ./story_number { StoryNumberField }

pub view Header() {
  var shows_back_issues = false
  var shows_help = false

  <header>
    <h1><Inked line={spell("LINES1OF1HOT1TYPE")}/></h1>
    <Editions/>
    <div class="tools">
      <Pager/>
      <Tool label="Back issues" on.click={@shows_back_issues = true}>
        <Icon name={icons.newspaper}/>
      </Tool>
      <Tool label="How to play" on.click={@shows_help = true}>
        <Icon name={icons.circle_question_mark}/>
      </Tool>
    </div>
  </header>
  if @shows_help { <Help on.close={@shows_help = false}/> }
  if @shows_back_issues { <BackIssues on.close={@shows_back_issues = false}/> }
}

view Editions() {
  // Left and Right choose a tab here, so they mustn't also move the cursor.
  <div
    class="editions"
    on.keydown.left={event.stop_propagation()}
    on.keydown.right={event.stop_propagation()}
  >
    <tabs.Tabs
      id="editions"
      aria-label="Editions"
      items={Edition.all}
      selected={game.id.edition}
      on.select={if value != game.id.edition { desk.open(places.latest_in(value)) }}
    >
      view label(edition) { <b>{edition.title}</b>" "<small>{edition.level}</small> }
    </tabs.Tabs>
  </div>
}

view Pager() {
  <Tool label="Earlier story" disabled={game.id.plus(-1) is none} on.click={desk.leaf(-1)}>
    <Icon name={icons.chevron_left}/>
  </Tool>
  <StoryNumberField/>
  <Tool label="Later story" disabled={game.id.plus(1) is none} on.click={desk.leaf(1)}>
    <Icon name={icons.chevron_right}/>
  </Tool>
}

view Tool(label: Str, children: view(), ...button) {
  <button class="ghost icon" aria-label={label} data-tip={label} ...>children()</button>
}
