// Work on a story, written in few enough letters and digits to go in a link.
//
// There's a symbol for each piece in tray order, then one for each crossing in reading order, and
// then a CRC-32 of those and the story's name. That catches accidents, though anyone can forge one.
// Links that have been sent depend on this format, so a new one needs a new name in the address, in
// place of `&work=`.
import codec
import crc
import ./frame { Frame, Move, PieceId }
import ./notes { Crossing, Note, Notes, faces_offered, is_crossing }
import ./puzzle { Puzzle }
import ./work { Work }

part proofs/shorthand

// A message may take punctuation for emphasis, or leave it off the end of a link.
const symbols = "0123456789abcdefghijklmnopqrstuvwxyz"

// Late Final's size. Up to it, every number has a symbol, and the work fits in a link.
pub fn is_story_sized(puzzle: Puzzle) -> Bool {
  puzzle.lines.size <= 5 and puzzle.probes.size <= puzzle.width <= 24
}

pub fn write_work(puzzle: Puzzle, story_name: Str, work: Work) -> Text {
  require is_story_sized(puzzle) and has_pieces_of(puzzle, work.frame)
  claim never panics
  claim result.size == symbol_count(puzzle) + 8
  claim result.size <= 248

  spell_out(story_name, numbers_for(puzzle, work))
}

// Gives none unless the text is just what `write_work` makes of some work on this story.
pub fn read_work(puzzle: Puzzle, story_name: Str, text: Str) -> Work? {
  require is_story_sized(puzzle)

  // Whatever the text, it breaks nothing, and gives nothing that the player couldn't have put
  // there.
  claim never panics
  claim if result is some(work) { work.is_on(puzzle) }
  claim if result is some(work) { write_work(puzzle, story_name, work) == text }

  numbers = try read_symbols(text, symbol_count(puzzle))
  work = work_for(puzzle, numbers)

  // Restoring leaves out whatever breaks the rules, and a part mustn't pass for the whole.
  if write_work(puzzle, story_name, work) == text { work } else { none }
}

pub proof fn work_comes_back(puzzle: Puzzle, story_name: Str, work: Work) {
  require is_story_sized(puzzle) and work.is_on(puzzle)
  claim if read_work(puzzle, story_name, write_work(puzzle, story_name, work)) returns read {
    read is some(back) and back.is_same_as(work)
  }

  numbers = numbers_for(puzzle, work)
  symbols_come_back(story_name, numbers)
  pieces_come_back(puzzle, work, numbers)
  notes_come_back(puzzle, work, numbers)
  if work_for(puzzle, numbers) returns back { same_work_has_the_same_numbers(puzzle, back, work) }
}

pub proof fn cut_work_is_refused(puzzle: Puzzle, story_name: Str, work: Work, text: Str) {
  require is_story_sized(puzzle) and work.is_on(puzzle)
  require text.size != write_work(puzzle, story_name, work).size
  claim read_work(puzzle, story_name, text) is none
}

// The checksum takes in the story's name, so that one story's work isn't read as another's.
fn spell_out(story_name: Str, numbers: [Int]) -> Text {
  require every number in numbers { 0 <= number < 32 }
  claim never panics
  claim result.size == numbers.size + 8
  claim every at in 0..numbers.size { result[at] == symbols[numbers[at]] }

  var text = ""
  for number in numbers { text.push(symbols[number]) }

  text + codec.hex(crc.crc32(0, story_name + text).be_bytes())
}

fn read_symbols(text: Str, count: Int) -> List<Int>? {
  claim (result is not none)
    == every at in 0..count { at < text.size and symbols.bytes.has(text[at]) }
  claim if result is some(read) {
    read.size == max(count, 0) and every at in 0..count { symbols.bytes.find(text[at]) == read[at] }
  }

  var numbers = List<Int>()
  for at in 0..count { numbers.push(try symbols.bytes.find(try text.bytes.get(at))) }

  numbers
}

fn numbers_for(puzzle: Puzzle, work: Work) -> List<Int> {
  require is_story_sized(puzzle) and has_pieces_of(puzzle, work.frame)
  claim never panics
  claim every number in result { 0 <= number < 32 }
  claim stand_for(result, puzzle, work)

  places = piece_ids(puzzle).map(id => place_number(work.frame.start(id)))
  places + all_crossings(puzzle)
    .map(at => note_number(faces_offered(puzzle, at), work.notes.faces_at(at)))
}

fn work_for(puzzle: Puzzle, numbers: [Int]) -> Work {
  require is_story_sized(puzzle) and numbers.size == symbol_count(puzzle)
  claim never panics
  claim result.is_on(puzzle)

  ids = piece_ids(puzzle)
  Work {
    frame: Frame.restored(puzzle.lines, puzzle.width, read_moves(ids, numbers[..ids.size])),
    notes: Notes.restored(puzzle, read_notes(puzzle, all_crossings(puzzle), numbers[ids.size..])),
  }
}

fn symbol_count(puzzle: Puzzle) -> Int { piece_ids(puzzle).size + all_crossings(puzzle).size }

fn has_pieces_of(puzzle: Puzzle, frame: Frame) -> Bool {
  frame.rows.size == puzzle.lines.size and every at, row in frame.rows {
    row.pieces.size == puzzle.lines[at].size and row.width == puzzle.width
  }
}

fn piece_ids(puzzle: Puzzle) -> List<PieceId> {
  require is_story_sized(puzzle)
  claim result.size <= 120
  claim every id: PieceId {
    result.has(id)
      == (0 <= id.row < puzzle.lines.size and 0 <= id.index < puzzle.lines[id.row].size)
  }

  var ids = List<PieceId>()
  for row, line in puzzle.lines {
    invariant ids.size <= row * 24

    for index in 0..line.size {
      invariant every id: PieceId {
        ids.has(id)
          == ((0 <= id.row < row and 0 <= id.index < puzzle.lines[id.row].size)
            or (id.row == row and 0 <= id.index < index))
      }

      ids.push(PieceId { row, index })
    }
  }

  ids
}

fn all_crossings(puzzle: Puzzle) -> List<Crossing> {
  require is_story_sized(puzzle)
  claim every at: Crossing { result.has(at) == is_crossing(puzzle, at) }
  claim result.size == puzzle.lines.size * puzzle.probes.size

  var crossings = List<Crossing>()
  for row in 0..puzzle.lines.size {
    for column in puzzle.probes { crossings.push(Crossing { row, column }) }
  }

  crossings
}

// A piece's first column, counting from 1, or 0 if it's in its tray.
fn place_number(start: Int?) -> Int {
  if start is some(column) { column + 1 } else { 0 }
}

fn read_moves(ids: [PieceId], numbers: [Int]) -> List<Move> {
  require numbers.size == ids.size
  claim every move: Move {
    result.has(move) == any at in 0..ids.size {
      ids[at] == move.id and numbers[at] > 0 and numbers[at] == move.start + 1
    }
  }

  var moves = List<Move>()
  for at, id in ids {
    if numbers[at] > 0 { moves.push(Move { id, start: numbers[at] - 1 }) }
  }

  moves
}

// It has a bit for each face that's offered. A ticket names five at most, so it's under 32.
fn note_number(offered: [Char], noted: [Char]) -> Int {
  require offered.size <= 5
  claim 0 <= result < 1 << offered.size
  claim every bit in 0..offered.size { ((result >> bit) & 1 == 1) == noted.has(offered[bit]) }

  var number = 0
  for bit, face in offered {
    if noted.has(face) { number |= 1 << bit }
  }

  number
}

fn read_faces(offered: [Char], number: Int) -> List<Char> {
  require offered.size <= 5
  claim every face: Char {
    result.has(face)
      == any bit in 0..offered.size { offered[bit] == face and (number >> bit) & 1 == 1 }
  }

  var noted = List<Char>()
  for bit, face in offered {
    if (number >> bit) & 1 == 1 { noted.push(face) }
  }

  noted
}

fn read_notes(puzzle: Puzzle, crossings: [Crossing], numbers: [Int]) -> List<Note> {
  require is_story_sized(puzzle) and numbers.size == crossings.size
  claim never panics
  claim every at in crossings {
    any note in result { note.at == at }
  }

  List.filled_by(crossings.size, index => {
    at = crossings[index]
    Note { at, faces: read_faces(faces_offered(puzzle, at), numbers[index]) }
  })
}
