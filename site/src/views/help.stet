import widgets/dialog
import widgets/shortcuts
import ../keys
import ../rules/frame { Frame }
import ../rules/pieces { Line, spell, total_width }
import ../rules/tickets { ticket_for }
import ./glyphs { Metal }
import ./probes { Probes }

const sample: List<Line> = [spell("CAT"), spell("OX2")]
const sample_width = total_width(sample[0])

const sample_tickets =
  [0, 3].map(column => ticket_for(sample, column, Frame.spilled(sample, sample_width)))

pub view Help(on.close) {
  <dialog.Dialog class="help" aria-label="How to play" on.close={on.close()}>
    <div class="stack">
      <h2 tabindex="-1" autofocus>"Someone dropped the headline"</h2>
      <ul>
        <li>"Each line’s pieces are in its tray. Use them all, and they fill the line exactly."</li>
        <li>
          "Pieces are one to four columns wide, with a nick for each. The dark ones are spaces."
        </li>
        <li>
          "A probe runs down one column. Its ticket names what it crosses, but not in which line. A ␣ is a space of any width."
        </li>
        <li>
          "There’s just one answer, and you never need to guess or to know the words. Identical pieces can go either way round."
        </li>
      </ul>
      <Example/>
      <p>
        "Drag a piece into the frame, or choose it and then its place. When the frame is full, print it."
      </p>
      <AboutNotes/>
      <AboutLinks/>
      <details>
        <summary>"With a keyboard"</summary>
        <p>"Type a letter to set it at the cursor, or 1 to 4 for a space of that width."</p>
        <p>
          "With the pencil on, the arrows go from crossing to crossing. Typing a face adds or removes it, with any of 1 to 4 for a space. Backspace or Delete rubs out the note."
        </p>
        <shortcuts.Sheet commands={keys.commands}/>
      </details>
      <button class="primary" on.click={on.close()}>"To work"</button>
    </div>
  </dialog.Dialog>
}

view AboutNotes() {
  <details>
    <summary>"Pencil notes"</summary>
    <ul>
      <li>
        "A note goes at a crossing, where a probe passes through a line, and means “the probe meets one of these here”. It can list any faces (letters, “!” or a space) that both the ticket and the line’s pieces have."
      </li>
      <li>
        "Press Pencil or the “.” key, choose a crossing in the frame, and tick its faces. To stop, press it again, press Escape, take a piece from a tray or change story."
      </li>
      <li>
        "A piece hides the notes that it covers, unless they clash, until it’s lifted. A solved frame shows none, and they’re never printed."
      </li>
      <li>
        "At each probe, a line claims its piece’s face, or else its note’s if it has only one. A note clashes, and gets a ✕, if it lacks the face of a piece that covers it, or claims a face that more lines claim than the ticket names. A clash blocks nothing."
      </li>
      <li>
        "An uncovered note with one face underlines that face on its ticket, unless it clashes."
      </li>
      <li>
        "A note is wrong if it lacks the answer’s face. Only Hint tells you so, once no piece is wrong, and offers to rub it out."
      </li>
      <li>
        "Undo and Redo take in each change to a note. Clear lifts the pieces, or with none set, rubs out all the notes."
      </li>
      <li>"Notes are kept with their story and shared between tabs."</li>
    </ul>
  </details>
}

view AboutLinks() {
  <details>
    <summary>"Carrying on in another browser"</summary>
    <ul>
      <li>
        "Copy my work, the button with the chain link, copies a link to this story with your pieces and all your notes. Later moves don’t alter it."
      </li>
      <li>
        "Open the link in any browser, and choose Carry on. That replaces any work on the story there, as one step that Undo takes back. It doesn’t bring your Undo steps, and prints nothing."
      </li>
      <li>"The page’s address, and Copy puzzle link on the front page, give only the puzzle."</li>
    </ul>
  </details>
}

view Example() {
  <figure>
    <div class="sample" style.--columns={sample_width} style.--lines={sample.size}>
      <Probes tickets={sample_tickets} notes={[]}/>
      for row, line in sample key row {
        <div class="sample-line">
          for at, piece in line key at { <Metal piece={piece}/> }
        </div>
      }
    </div>
    <figcaption>
      "The first probe names a C, and only the top line has one, so that line begins with it. "
      "A C is three wide, so the next piece meets the second probe, and must be the A. "
      "That leaves one place for the T."
    </figcaption>
  </figure>
}
