// Pencil notes, each of which says "the probe meets one of these faces here".
import json { Json }
import ./answers { face_count }
import ./pieces { face_at, face_under }
import ./puzzle { Puzzle }
import ./tickets { faces_named, is_in_order }

// Where a probe passes through a line.
pub data Crossing { row: Int, column: Int }
pub data Note { at: Crossing, faces: List<Char> }
Crossing is Json
Note is Json

pub type Notes { written: Map<Crossing, List<Char>> }
  // A note that loses its last face is gone.
  claim every _, faces in @written { not faces.is_empty() }

// This numbers it as the page does.
pub fn Crossing.name(self) -> Text { "line {@row + 1}, column {@column + 1}" }

pub fn is_crossing(puzzle: Puzzle, at: Crossing) -> Bool {
  0 <= at.row < puzzle.lines.size and puzzle.probes.has(at.column)
}

// The line's crossing that's nearest to a point, which is `across` columns from the left edge.
pub fn nearest_crossing(puzzle: Puzzle, row: Int, across: F64) -> Crossing? {
  claim if 0 <= row < puzzle.lines.size and result is some(at) { is_crossing(puzzle, at) }

  Crossing { row, column: try puzzle.probes.min_by(column => (F64(column) + 0.5 - across).abs()) }
}

// The faces that a note may have here, once each, in the ticket's order.
pub fn faces_offered(puzzle: Puzzle, at: Crossing) -> List<Char> {
  claim every face: Char { result.has(face) == may_note(puzzle, at, face) }
  claim are_in_ticket_order(result) and result.size <= puzzle.lines.size

  var offered = List<Char>()
  if not is_crossing(puzzle, at) { return offered }
  line = puzzle.lines[at.row]
  named = faces_named(puzzle.lines, at.column)
  for done, face in named {
    invariant every other: Char {
      offered.has(other) == (named[..done].has(other) and any piece in line { piece.face == other })
    }

    invariant done == 0 or every other in offered { is_in_order(other, named[done - 1]) }

    if line.any(piece => piece.face == face) and not offered.has(face) { offered.push(face) }
  }

  offered
}

// Both the ticket and the line's pieces have this face.
pub spec fn may_note(puzzle: Puzzle, at: Crossing, face: Char) -> Bool {
  is_crossing(puzzle, at)
    and face_count(puzzle.lines, at.column, face) > 0
    and any piece in puzzle.lines[at.row] { piece.face == face }
}

pub spec fn are_in_ticket_order(faces: [Char]) -> Bool {
  every later in 0..faces.size {
    every earlier in 0..later {
      faces[earlier] != faces[later] and is_in_order(faces[earlier], faces[later])
    }
  }
}

pub fn Notes.new() -> Notes { Notes { written: Map() } }

// Saved notes are written again, so even damaged ones have only faces that are offered.
pub fn Notes.restored(puzzle: Puzzle, saved: [Note]) -> Notes {
  claim every at: Crossing {
    every face in result.faces_at(at) { may_note(puzzle, at, face) }
  }

  // A crossing gets the offered faces of its saved note, if it has just one, and otherwise no
  // others.
  claim every at: Crossing {
    result.faces_at(at).is_empty() and (every note in saved { note.at != at })
      or any note in saved {
        note.at == at and every face: Char {
          result.faces_at(at).has(face) == (note.faces.has(face) and may_note(puzzle, at, face))
        }
      }
  }

  var notes = Notes()
  for note in saved {
    notes.write(note.at, faces_offered(puzzle, note.at).filter(face => note.faces.has(face)))
  }

  notes
}

pub fn Notes.list(self) -> List<Note> { @in_order().map(at => Note { at, faces: @faces_at(at) }) }

pub fn Notes.is_empty(self) -> Bool { @written.is_empty() }

pub fn Notes.has(self, at: Crossing) -> Bool { @written.has(at) }

// It's empty where there's no note.
pub fn Notes.faces_at(self, at: Crossing) -> List<Char> { @written.get(at) else [] }

// The crossings that have a note, leftmost first and then topmost.
pub fn Notes.in_order(self) -> List<Crossing> {
  claim every at: Crossing { result.has(at) == @has(at) }
  claim every later in 0..result.size {
    every earlier in 0..later { is_no_later(result[earlier], result[later]) }
  }

  @written.keys().sorted_by(at => (at.column, at.row))
}

pub spec fn is_no_later(at: Crossing, other: Crossing) -> Bool {
  at.column < other.column or (at.column == other.column and at.row <= other.row)
}

pub fn Notes.first_wrong(self, puzzle: Puzzle) -> Crossing? {
  claim (result is none) == @are_right(puzzle)
  claim if result is some(first) {
    @is_wrong_at(puzzle, first) and every at: Crossing {
      if @is_wrong_at(puzzle, at) { is_no_later(first, at) }
    }
  }

  @in_order().first_where(at => {
    not @faces_at(at).any(face => face_at(puzzle.lines[at.row], at.column) == face)
  })
}

// There's a note here, and it lacks the answer's face.
pub spec fn Notes.is_wrong_at(self, puzzle: Puzzle, at: Crossing) -> Bool {
  line = puzzle.lines.get(at.row) else return @has(at)
  @has(at) and not (face_under(line, at.column) is some(face) and @faces_at(at).has(face))
}

pub spec fn Notes.are_right(self, puzzle: Puzzle) -> Bool {
  every at: Crossing { not @is_wrong_at(puzzle, at) }
}

// Adds the face to the note or removes it, unless it isn't offered there.
pub fn Notes.toggle(edit self, puzzle: Puzzle, at: Crossing, face: Char) {
  claim every other: Char {
    @faces_at(at).has(other)
      == (may_note(puzzle, at, other) and (old self).faces_at(at).has(other) != (other == face))
  }

  claim are_in_ticket_order(@faces_at(at)) and @differs_only_at(old self, at)

  noted = copy @faces_at(at)
  @write(at, faces_offered(puzzle, at).filter(other => noted.has(other) != (other == face)))
}

pub fn Notes.rub_out(edit self, at: Crossing) {
  claim not @has(at) and @differs_only_at(old self, at)

  @write(at, [])
}

fn Notes.write(edit self, at: Crossing, take faces: List<Char>) {
  if faces.is_empty() { _ = @written.swap_remove(at) } else { @written[at] = faces }
}

pub spec fn Notes.differs_only_at(self, other: Notes, changed: Crossing) -> Bool {
  every at: Crossing { at == changed or @faces_at(at) == other.faces_at(at) }
}
