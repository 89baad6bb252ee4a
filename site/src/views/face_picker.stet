// The faces that the chosen crossing offers, to tick and untick.
//
// They're plain checkboxes in a row of their own. A menu or a floating panel would cover the
// crossings that are tapped next, and a menu or a MultiSelect would take the arrows and the letters
// that the pencil needs.
import ../game
import ../pencil
import ../rules/notes { Crossing, faces_offered }
import ../rules/pieces { blank, face_name }

pub view FacePicker(at: Crossing) {
  live noted = game.notes.faces_at(at)

  <fieldset class="picker" aria-label="Faces to note in {at.name()}">
    <span class="place" aria-hidden="true">"Line {at.row + 1}"<br/>"Column {at.column + 1}"</span>
    for face in faces_offered(game.puzzle, at) {
      <label class="offer">
        <input
          type="checkbox"
          aria-label={face_name(face)}
          checked={@noted.has(face)}
          on.change={pencil.write(face)}
        />
        <span class.blank={face == blank} aria-hidden="true">"{face}"</span>
      </label>
    }
  </fieldset>
}

// The keys work without moving the focus, so this tells a screen reader what they've done.
pub view PencilStatus() {
  <p class="sr-only pencil-status" aria-live="polite">
    if pencil.chosen is some(at) {
      noted = game.notes.faces_at(at).map(face_name).join(" or ")
      "Pencil in {at.name()}: {if noted.is_empty() { "no note" } else { noted }}"
    }
  </p>
}
