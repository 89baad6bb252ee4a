import ./samples { crossing, lobster, pencilled, scribbled_notes }

fn offered_at(line: Int, column: Int) -> Text {
  faces_offered(lobster(), crossing(line, column)).map(face => "{face}").join("")
}

test offered_at {
  1, 7  => "BO"
  1, 12 => "ES"
  2, 12 => "S"
  2, 16 => "A "
  1, 1  => ""
  4, 7  => ""
}

fn column_nearest(across: F64) -> Int? {
  nearest_crossing(lobster(), 0, across).map(at => at.column + 1)
}

test column_nearest {
  0.0  => some(4)
  4.9  => some(4)
  5.1  => some(7)
  7.1  => some(8)
  16.0 => some(16)
}

test "a note keeps the ticket's order, and takes no face that isn't offered" {
  notes = pencilled(lobster(), [(1, 7, "OULB"), (2, 16, " A"), (1, 1, "L")])
  expect notes.faces_at(crossing(1, 7)) == ['B', 'O']
  expect notes.faces_at(crossing(2, 16)) == ['A', ' ']
  expect not notes.has(crossing(1, 1))
}

test "a note goes with its last face, or when it's rubbed out, and leaves the others" {
  var notes = pencilled(lobster(), [(1, 7, "BOBO"), (2, 7, "BU"), (3, 9, "M")])
  notes.rub_out(crossing(2, 7))
  expect notes == pencilled(lobster(), [(3, 9, "M")])
}

test "notes come leftmost first, and then topmost" {
  notes = pencilled(lobster(), [(1, 12, "E"), (3, 7, "O"), (2, 7, "U")])
  expect notes.in_order() == [crossing(2, 7), crossing(3, 7), crossing(1, 12)]
}

test "any notes come back just as they were saved" (strokes: List<(u8, u8, u8)>) {
  (puzzle, notes) = (lobster(), scribbled_notes(strokes))
  expect Notes.restored(puzzle, json.decode<List<Note>>(json.encode(notes.list()))) == notes
}
