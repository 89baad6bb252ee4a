import ../news/story { Edition, StoryId, write_story }
import ./samples { lobster, pencilled, set_text }

const name = "morning 1"

// The checksum was worked out by Python's zlib.
const lob_and_a_note = "601300000000000000000" + "000000000030000000000" + "28eb024e"

fn no_work(puzzle: Puzzle) -> Work {
  Work { frame: Frame.spilled(puzzle.lines, puzzle.width), notes: Notes() }
}

// Gives symbols the checksum that they need, as someone who forged a link would.
fn sealed(body: Str) -> Text { body + codec.hex(crc.crc32(0, name + body).be_bytes()) }

// Links that have been sent depend on this. If it fails, mend the code and not the record.
test "work is written as it was when links first had it" {
  var work = Work { ..no_work(lobster()), notes: pencilled(lobster(), [(2, 9, "BS")]) }
  set_text(edit work.frame, 0, 0, "LOB")
  expect write_work(lobster(), name, work) == lob_and_a_note
  expect read_work(lobster(), name, lob_and_a_note) == work
}

test "any pieces and notes come back, right or wrong, in every edition" {
  set_time_limit(120s)
  id = StoryId { edition: Edition.all[each(0..Edition.all.size)], number: each(1, 7) }
  puzzle = write_story(id).puzzle
  var rng = id.rng(), work = no_work(puzzle)
  for _ in 0..150 {
    row = rng.below(puzzle.lines.size)
    piece = PieceId { row, index: rng.below(puzzle.lines[row].size) }
    move = Move { id: piece, start: rng.below(puzzle.width) }
    if work.frame.fits(move) { work.frame.set(move) }
    at = Crossing { row, column: puzzle.probes[rng.below(puzzle.probes.size)] }
    if rng.choice(faces_offered(puzzle, at)) is some(face) { work.notes.toggle(puzzle, at, face) }
    expect read_work(puzzle, name, write_work(puzzle, name, work)) == work
  }
}

test "work that's cut short, added to or changed in one place is refused" {
  (puzzle, text) = (lobster(), lob_and_a_note)
  for at in 0..text.size {
    expect read_work(puzzle, name, text[..at]) is none
    for symbol in ["", "0", "1", "2", "g", "z", "E", "~", "é", "00"] {
      changed = "{text[..at]}{symbol}{text[at + 1..]}"
      expect changed == text or read_work(puzzle, name, changed) is none
    }
  }

  expect read_work(puzzle, name, text + "0") is none
}

expect read_work(lobster(), "morning 2", lob_and_a_note) is none

// Line 1's tray is BELORST, and its first crossing offers only an O.
fn is_taken(line_1: Str, first_note: Str) -> Bool {
  body = line_1.pad_end(21, fill: '0') + first_note.pad_end(21, fill: '0')
  read_work(lobster(), name, sealed(body)) is not none
}

test is_taken {
  "13", "1" => true
  "12", "0" => false  // The B and the E overlap.
  "f", "0"  => true
  "g", "0"  => false  // The B sticks out.
  "0", "2"  => false  // There's no second face.
}

test "a forged link gives only what a player could have done" (changes: List<(u8, u8)>) {
  puzzle = lobster()
  var body = List.filled(42, u8('0'))
  for (at, number) in changes[..min(changes.size, 3)] { body[at % 42] = symbols[number % 18] }

  work = read_work(puzzle, name, sealed(body.utf8_lossy())) else return
  var by_hand = no_work(puzzle)
  for move in work.frame.moves() { by_hand.frame.set(move) }
  for note in work.notes.list() {
    for face in note.faces { by_hand.notes.toggle(puzzle, note.at, face) }
  }

  expect by_hand == work
}

test "other text isn't work" (text: Text) { expect read_work(lobster(), name, text) is none }
