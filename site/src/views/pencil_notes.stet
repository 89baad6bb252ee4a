// The notes that are pencilled in the frame.
import ../game
import ../hinting
import ../pencil
import ../rules/clashes { ShownNote }
import ../rules/pieces { blank, face_name }

pub view LineNotes(row: Int) {
  if pencil.chosen is some(at) and at.row == row {
    <div class="chosen" style.--column={at.column}></div>
  }
  for note in game.shown_notes if note.at.row == row { <PencilNote note={note}/> }
}

view PencilNote(note: ShownNote) {
  <span
    class="note"
    class.clash={note.clash is not none}
    class.hinted={hinting.hint is some(:wrong_note(at)) and at == note.at}
    style.--column={note.at.column}
    style.--faces={note.faces.size}
    role="img"
    aria-label={describe(note)}
  >
    for face in note.faces {
      <span class="face" class.blank={face == blank}>"{face}"</span>
    }
  </span>
}

fn describe(note: ShownNote) -> Text {
  noted = "Note in {note.at.name()}: {note.faces.map(face_name).join(" or ")}"
  clash = note.clash else return noted
  "{noted}. It clashes. {clash.explain(note.at)}"
}
