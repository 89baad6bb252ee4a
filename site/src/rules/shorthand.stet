// Work on a story, written in few enough letters and digits to go in a link.
//
// There's a symbol for each piece in tray order, then one for each crossing in reading order, and
// then a checksum. Links that have been sent depend on this, so it must never change.
import codec
import crc
import ./frame { Frame, Move, PieceId }
import ./notes { Crossing, Note, Notes, faces_offered }
import ./puzzle { Puzzle }
import ./work { Work }

// A message may take punctuation for emphasis, or leave it off the end of a link.
const symbols = "0123456789abcdefghijklmnopqrstuvwxyz"

// The checksum takes in the story's name, so that one story's work isn't read as another's.
pub fn write_work(puzzle: Puzzle, story_name: Str, work: Work) -> Text {
  numbers = piece_ids(puzzle).map(id => place_number(work.frame.start(id)))
    + all_crossings(puzzle)
      .map(at => note_number(faces_offered(puzzle, at), work.notes.faces_at(at)))

  var text = ""
  for number in numbers { text.push(symbols[number]) }

  text + codec.hex(crc.crc32(0, story_name + text).be_bytes())
}

// Gives none unless the text is just what `write_work` makes of some work on this story.
pub fn read_work(puzzle: Puzzle, story_name: Str, text: Str) -> Work? {
  (ids, crossings) = (piece_ids(puzzle), all_crossings(puzzle))
  var numbers = List<Int>()
  for at in 0..ids.size + crossings.size {
    numbers.push(try symbols.bytes.find(try text.bytes.get(at)))
  }

  work = Work {
    frame: Frame.restored(puzzle.lines, puzzle.width, read_moves(ids, numbers[..ids.size])),
    notes: Notes.restored(puzzle, read_notes(puzzle, crossings, numbers[ids.size..])),
  }

  // Restoring leaves out whatever breaks the rules, and part of the work mustn't pass for all of
  // it.
  if write_work(puzzle, story_name, work) == text { work } else { none }
}

fn piece_ids(puzzle: Puzzle) -> List<PieceId> {
  var ids = List<PieceId>()
  for row, line in puzzle.lines {
    for index in 0..line.size { ids.push(PieceId { row, index }) }
  }

  ids
}

fn all_crossings(puzzle: Puzzle) -> List<Crossing> {
  var crossings = List<Crossing>()
  for row in 0..puzzle.lines.size {
    for column in puzzle.probes { crossings.push(Crossing { row, column }) }
  }

  crossings
}

// A piece's first column, counting from 1, or 0 if it's in its tray.
fn place_number(start: Int?) -> Int {
  if start is some(column) { column + 1 } else { 0 }
}

fn read_moves(ids: [PieceId], numbers: [Int]) -> List<Move> {
  var moves = List<Move>()
  for at, id in ids {
    if numbers[at] > 0 { moves.push(Move { id, start: numbers[at] - 1 }) }
  }

  moves
}

// It has a bit for each face that's offered. A ticket names five at most, so it's under 32.
fn note_number(offered: [Char], noted: [Char]) -> Int {
  var number = 0
  for bit, face in offered {
    if noted.has(face) { number |= 1 << bit }
  }

  number
}

fn read_faces(offered: [Char], number: Int) -> List<Char> {
  var noted = List<Char>()
  for bit, face in offered {
    if (number >> bit) & 1 == 1 { noted.push(face) }
  }

  noted
}

fn read_notes(puzzle: Puzzle, crossings: [Crossing], numbers: [Int]) -> List<Note> {
  List.filled_by(crossings.size, index => {
    at = crossings[index]
    Note { at, faces: read_faces(faces_offered(puzzle, at), numbers[index]) }
  })
}
