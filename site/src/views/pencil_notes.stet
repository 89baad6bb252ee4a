// The notes that are pencilled in the frame.
import ../game
import ../pencil
import ../rules/notes { Crossing }
import ../rules/pieces { blank, face_name }

pub view LineNotes(row: Int) {
  if pencil.chosen is some(at) and at.row == row {
    <div class="chosen" style.--column={at.column}></div>
  }
  for at in game.notes.in_order()
      if at.row == row and game.frame.rows[row].index_at(at.column) is none
      key at.column {
    <PencilNote at={at} faces={game.notes.faces_at(at)}/>
  }
}

view PencilNote(at: Crossing, faces: [Char]) {
  <span
    class="note"
    style.--column={at.column}
    style.--faces={faces.size}
    role="img"
    aria-label="Note in {at.name()}: {faces.map(face_name).join(" or ")}"
  >
    for face in faces {
      <span class="face" class.blank={face == blank}>"{face}"</span>
    }
  </span>
}
