// How notes compare with the pieces and the tickets. None of this goes by which line of the answer
// has which face, so a wrong note looks like any other.
import ./answers { face_count }
import ./frame { Frame }
import ./notes { Crossing, Notes, is_no_later }
import ./pieces { blank, face_at, face_name }
import ./play { is_finished, is_solved }
import ./puzzle { Puzzle }
import ./row { set_faces_are_the_lines }
import ./tickets { Ticket }

// The first has the face of the piece that covers the note, and the second the note's own.
pub type Clash = forbids(Char) | overclaims(Char)

pub data ShownNote { key at: Crossing, faces: List<Char>, clash: Clash? }

fn face_set(frame: Frame, at: Crossing) -> Char? {
  row = try frame.rows.get(at.row)
  row.pieces[try row.index_at(at.column)].face
}

// A line claims the face of its piece, or else its note's face if it has only one.
fn face_claimed(frame: Frame, notes: Notes, at: Crossing) -> Char? {
  if face_set(frame, at) is some(face) { return face }
  [only] = notes.faces_at(at) else return none
  only
}

fn lines_claiming(frame: Frame, notes: Notes, column: Int, face: Char) -> Int {
  claim result == claims_on(frame, notes, column, face)

  rows = List.filled_by(frame.rows.size, row => row)
  rows.count(row => face_claimed(frame, notes, Crossing { row, column }) == face)
}

pub fn clash_at(puzzle: Puzzle, frame: Frame, notes: Notes, at: Crossing) -> Clash? {
  claim every face: Char {
    (result == some(:forbids(face)))
      == (notes.has(at) and has_piece(frame, at, face) and not notes.faces_at(at).has(face))
  }

  claim every face: Char {
    (result == some(:overclaims(face)))
      == (has_lone_note(frame, notes, at, face)
        and claims_on(frame, notes, at.column, face) > face_count(puzzle.lines, at.column, face))
  }

  if not notes.has(at) { return none }
  face = try face_claimed(frame, notes, at)
  if face_set(frame, at) is not none {
    return if notes.faces_at(at).has(face) { none } else { :forbids(face) }
  }

  named = puzzle.lines.count(line => face_at(line, at.column) == face)
  if lines_claiming(frame, notes, at.column, face) > named { :overclaims(face) } else { none }
}

spec fn is_covered(frame: Frame, at: Crossing) -> Bool {
  frame.rows.get(at.row) is some(row) and row.is_filled_at(at.column)
}

spec fn has_piece(frame: Frame, at: Crossing, face: Char) -> Bool {
  frame.rows.get(at.row) is some(row) and row.has_face(at.column, face)
}

// The note here is uncovered, and has just this face.
spec fn has_lone_note(frame: Frame, notes: Notes, at: Crossing, face: Char) -> Bool {
  not is_covered(frame, at) and notes.faces_at(at) == [face]
}

spec fn claims_on(frame: Frame, notes: Notes, column: Int, face: Char) -> Int {
  range_list(0, frame.rows.size).count(row => {
    has_piece(frame, Crossing { row, column }, face)
      or has_lone_note(frame, notes, Crossing { row, column }, face)
  })
}

// They come leftmost first, and then topmost.
pub fn shown_notes(puzzle: Puzzle, frame: Frame, notes: Notes) -> List<ShownNote> {
  claim every note in result {
    note.faces == notes.faces_at(note.at) and note.clash == clash_at(puzzle, frame, notes, note.at)
  }

  // A piece hides a note unless it clashes, and a solved frame shows none.
  claim every at: Crossing {
    (any note in result { note.at == at })
      == (notes.has(at)
        and not is_solved(puzzle, frame)
        and (not is_covered(frame, at) or clash_at(puzzle, frame, notes, at) is not none))
  }

  claim every later in 0..result.size {
    every earlier in 0..later { is_no_later(result[earlier].at, result[later].at) }
  }

  // Nobody whose pieces and notes are all right is told of a clash.
  claim every note in result {
    if frame.is_part_of(puzzle.lines) and notes.are_right(puzzle) { note.clash is none }
  } by {
    right_notes_never_clash(puzzle, frame, notes, note.at)
  }

  if is_solved(puzzle, frame) { return [] }
  showing = notes.in_order()
    .filter(at => face_set(frame, at) is none or clash_at(puzzle, frame, notes, at) is not none)
  showing.map(at => ShownNote {
    at,
    faces: notes.faces_at(at),
    clash: clash_at(puzzle, frame, notes, at),
  })
}

// Whether each of a ticket's marks is underlined.
pub fn underlines(ticket: Ticket, shown: [ShownNote]) -> List<Bool> {
  claim result.size == ticket.marks.size
  claim every at in 0..result.size { not (result[at] and ticket.marks[at].is_met) }

  var lined = List<Bool>()
  for at, mark in ticket.marks {
    noted = shown.count(note => note.vouches_for(ticket.column, mark.face))
    lined.push(not mark.is_met and ticket.marks[..at].count(other => other == mark) < noted)
  }

  lined
}

// A note that shows and doesn't clash has no piece over it.
fn ShownNote.vouches_for(self, column: Int, face: Char) -> Bool {
  @at.column == column and @clash is none and @faces == [face]
}

pub fn Clash.explain(self, at: Crossing) -> Text {
  match self {
    :forbids(face) => "Your note in {at.name()} doesn't allow the {face_name(face)}."
    :overclaims(face) if face == blank => "Too many lines claim a space in column {at.column + 1}."
    :overclaims(face) => "Too many lines claim {face} in column {at.column + 1}."
  }
}

proof fn right_notes_never_clash(puzzle: Puzzle, frame: Frame, notes: Notes, at: Crossing) {
  require frame.is_part_of(puzzle.lines) and notes.are_right(puzzle)
  claim clash_at(puzzle, frame, notes, at) is none

  if 0 <= at.row < frame.rows.size {
    set_faces_are_the_lines(frame.rows[at.row], puzzle.lines[at.row], at.column)
  }

  if notes.faces_at(at) is [face] {
    right_claims_are_named(puzzle, frame, notes, frame.rows.size, at.column, face)
  }
}

// Each of the top lines that claims the face has it there in the answer, so the ticket names it.
proof fn right_claims_are_named(
  puzzle: Puzzle,
  frame: Frame,
  notes: Notes,
  count: Int,
  column: Int,
  face: Char,
) {
  require frame.is_part_of(puzzle.lines) and notes.are_right(puzzle)
  require 0 <= count <= frame.rows.size
  claim range_list(0, count).count(row => {
    has_piece(frame, Crossing { row, column }, face)
      or has_lone_note(frame, notes, Crossing { row, column }, face)
  }) <= face_count(puzzle.lines[..count], column, face)

  decreases count

  if count > 0 {
    right_claims_are_named(puzzle, frame, notes, count - 1, column, face)
    set_faces_are_the_lines(frame.rows[count - 1], puzzle.lines[count - 1], column)
    prove not notes.is_wrong_at(puzzle, Crossing { row: count - 1, column })
  }
}

// A right piece that covers a wrong note makes it clash.
pub proof fn wrong_notes_show(puzzle: Puzzle, frame: Frame, notes: Notes, at: Crossing) {
  require frame.is_part_of(puzzle.lines) and not is_finished(puzzle, frame)
  require notes.is_wrong_at(puzzle, at)
  claim any note in shown_notes(puzzle, frame, notes) { note.at == at }

  if face_set(frame, at) is some(face) {
    set_faces_are_the_lines(frame.rows[at.row], puzzle.lines[at.row], at.column)
    prove clash_at(puzzle, frame, notes, at) == some(:forbids(face))
  }
}
