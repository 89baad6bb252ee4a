// How notes compare with the pieces and the tickets. None of this goes by which line of the answer
// has which face, so a wrong note looks like any other.
import ./frame { Frame }
import ./notes { Crossing, Notes }
import ./pieces { blank, face_at, face_name }
import ./play { is_solved }
import ./puzzle { Puzzle }
import ./reports { Report }

// The first has the face of the piece that covers the note, and the second the note's own.
pub type Clash = forbids(Char) | overclaims(Char)

pub data ShownNote { key at: Crossing, faces: List<Char>, clash: Clash? }

fn face_set(frame: Frame, at: Crossing) -> Char? {
  row = try frame.rows.get(at.row)
  row.pieces[try row.index_at(at.column)].face
}

// A line claims the face of its piece, or else its note's face if it has only one.
fn face_claimed(frame: Frame, notes: Notes, at: Crossing) -> Char? {
  if face_set(frame, at) is some(face) { return face }
  [only] = notes.faces_at(at) else return none
  only
}

fn lines_claiming(frame: Frame, notes: Notes, column: Int, face: Char) -> Int {
  rows = List.filled_by(frame.rows.size, row => row)
  rows.count(row => face_claimed(frame, notes, Crossing { row, column }) == face)
}

pub fn clash_at(puzzle: Puzzle, frame: Frame, notes: Notes, at: Crossing) -> Clash? {
  if not notes.has(at) { return none }
  face = try face_claimed(frame, notes, at)
  if face_set(frame, at) is not none {
    return if notes.faces_at(at).has(face) { none } else { :forbids(face) }
  }

  named = puzzle.lines.count(line => face_at(line, at.column) == face)
  if lines_claiming(frame, notes, at.column, face) > named { :overclaims(face) } else { none }
}

// They come leftmost first, and then topmost.
pub fn shown_notes(puzzle: Puzzle, frame: Frame, notes: Notes) -> List<ShownNote> {
  var shown = List<ShownNote>()
  if is_solved(puzzle, frame) { return shown }
  for at in notes.in_order() {
    clash = clash_at(puzzle, frame, notes, at)
    if clash is not none or face_set(frame, at) is none {
      shown.push(ShownNote { at, faces: notes.faces_at(at), clash })
    }
  }

  shown
}

// Whether each of a ticket's marks is underlined.
pub fn underlines(ticket: Report, shown: [ShownNote]) -> List<Bool> {
  var lined = List<Bool>()
  for at, mark in ticket.marks {
    noted = shown.count(note => note.vouches_for(ticket.column, mark.face))
    lined.push(not mark.is_met and ticket.marks[..at].count(other => other == mark) < noted)
  }

  lined
}

// A note that shows and doesn't clash has no piece over it.
fn ShownNote.vouches_for(self, column: Int, face: Char) -> Bool {
  @at.column == column and @clash is none and @faces == [face]
}

pub fn Clash.explain(self, at: Crossing) -> Text {
  match self {
    :forbids(face) => "Your note in {at.name()} doesn't allow the {face_name(face)}."
    :overclaims(face) if face == blank => "Too many lines claim a space in column {at.column + 1}."
    :overclaims(face) => "Too many lines claim {face} in column {at.column + 1}."
  }
}
