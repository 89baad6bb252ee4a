import ./frame { Move, PieceId }
import ./play { tickets }
import ./samples { lobster, scribbled_notes }

// Sets pieces and notes faces anywhere in the first story. A drop is a line, a place in its tray
// and a column.
fn scribbled(drops: [(u8, u8, u8)], strokes: [(u8, u8, u8)]) -> (Frame, Notes) {
  puzzle = lobster()
  moves = drops.map(((row, index, start)) => Move {
    id: PieceId { row: row % 3, index: index % 7 },
    start: start % 16,
  })

  (Frame.restored(puzzle.lines, puzzle.width, moves), scribbled_notes(strokes))
}

const answer = ["LLOOOBBSSTTEERRR", "SSNNNUUUBBSS AAA", " CCCOOOMMMMEETT "]

// The frame as a grid of faces, with a dot in each empty place.
fn grid(frame: Frame) -> List<List<Char>> {
  var faces = List.filled(3, List.filled(16, Char('.')))
  for move in frame.moves() {
    piece = frame.piece(move.id)
    for column in move.start..move.start + piece.width { faces[move.id.row][column] = piece.face }
  }

  faces
}

test "notes show and clash as the ticket's words say" (
  drops: List<(u8, u8, u8)>,
  strokes: List<(u8, u8, u8)>,
) {
  (frame, notes) = scribbled(drops, strokes)
  set = grid(frame)
  var expected = List<ShownNote>()
  for column in 0..16 {
    noted = [0, 1, 2].map(row => notes.faces_at(Crossing { row, column }))
    ticket = answer.map(line => Char(line[column]))
    claims = [0, 1, 2].map(row => {
      if set[row][column] == '.' and noted[row].size == 1 {
        noted[row][0]
      } else {
        set[row][column]
      }
    })

    for row, faces in noted {
      if faces.is_empty() { continue }
      (at, piece) = (Crossing { row, column }, set[row][column])
      if piece != '.' {
        if not faces.has(piece) {
          expected.push(ShownNote { at, faces, clash: :forbids(piece) })
        }
      } else if faces.size == 1
          and claims.count(face => face == faces[0]) > ticket.count(face => face == faces[0]) {
        expected.push(ShownNote { at, faces, clash: :overclaims(faces[0]) })
      } else {
        expected.push(ShownNote { at, faces, clash: none })
      }
    }
  }

  expect shown_notes(lobster(), frame, notes) == expected
}

test "each lone face that doesn't clash underlines one of its ticket's marks" (
  drops: List<(u8, u8, u8)>,
  strokes: List<(u8, u8, u8)>,
) {
  (puzzle, (frame, notes)) = (lobster(), scribbled(drops, strokes))
  set = grid(frame)
  for ticket in tickets(puzzle, frame) {
    var noted = List<Char>(), underlined = List<Char>()
    for row in 0..3 {
      at = Crossing { row, column: ticket.column }
      is_bare = set[row][at.column] == '.' and clash_at(puzzle, frame, notes, at) is none
      if is_bare and notes.faces_at(at) is [face] { noted.push(face) }
    }

    for at, is_lined in underlines(ticket, shown_notes(puzzle, frame, notes)) {
      if is_lined { underlined.push(ticket.marks[at].face) }
    }

    expect underlined.sorted() == noted.sorted()
  }
}
