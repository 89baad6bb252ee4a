// Why work comes back from its shorthand.
part of shorthand

spec fn stand_for(numbers: [Int], puzzle: Puzzle, work: Work) -> Bool {
  (ids, crossings) = (piece_ids(puzzle), all_crossings(puzzle))
  numbers.size == ids.size + crossings.size
    and (every index, id in ids { numbers[index] == place_number(work.frame.start(id)) })
    and every index, at in crossings {
      numbers[ids.size + index] == note_number(faces_offered(puzzle, at), work.notes.faces_at(at))
    }
}

proof fn symbols_come_back(story_name: Str, numbers: [Int]) {
  require every number in numbers { 0 <= number < 32 }
  claim read_symbols(spell_out(story_name, numbers), numbers.size) is some(read) and read == numbers
}

proof fn pieces_come_back(puzzle: Puzzle, work: Work, numbers: [Int]) {
  require is_story_sized(puzzle) and work.is_on(puzzle) and stand_for(numbers, puzzle, work)
  claim if work_for(puzzle, numbers) returns back { back.frame == work.frame }

  ids = piece_ids(puzzle)
  prove work.frame.has_made_just(read_moves(ids, numbers[..ids.size]))
}

proof fn notes_come_back(puzzle: Puzzle, work: Work, numbers: [Int]) {
  require is_story_sized(puzzle) and work.is_on(puzzle) and stand_for(numbers, puzzle, work)

  claim if work_for(puzzle, numbers) returns back {
    every at: Crossing {
      every face: Char {
        back.notes.faces_at(at).has(face) == work.notes.faces_at(at).has(face)
      }
    }
  }

  (ids, crossings) = (piece_ids(puzzle), all_crossings(puzzle))
  saved = read_notes(puzzle, crossings, numbers[ids.size..])
  prove saved.size == crossings.size
  prove every index, note in saved {
    note.at == crossings[index] and every face: Char {
      note.faces.has(face) == work.notes.faces_at(note.at).has(face)
    }
  }
}

proof fn same_work_has_the_same_numbers(puzzle: Puzzle, work: Work, other: Work) {
  require is_story_sized(puzzle) and other.is_on(puzzle) and work.is_same_as(other)
  claim numbers_for(puzzle, work) == numbers_for(puzzle, other)

  prove every at in all_crossings(puzzle) {
    note_number(faces_offered(puzzle, at), work.notes.faces_at(at))
      == note_number(faces_offered(puzzle, at), other.notes.faces_at(at))
  } by {
    same_faces_have_the_same_number(
      faces_offered(puzzle, at),
      work.notes.faces_at(at),
      other.notes.faces_at(at),
    )
  }
}

proof fn same_faces_have_the_same_number(offered: [Char], noted: [Char], other: [Char]) {
  require offered.size <= 5 and every face: Char { noted.has(face) == other.has(face) }
  claim note_number(offered, noted) == note_number(offered, other)
}
