// What counts as an answer to a puzzle, and a search that's proved to miss no second answer.
import ./counting { no_more_means_as_many }
import ./pieces { Line, Piece, face_at, face_under, order_keeps_width }

// Each line uses every one of the original line's pieces, once.
pub spec fn uses_same_pieces(lines: [Line], original: [Line]) -> Bool {
  lines.size == original.size
    and every row in 0..lines.size { is_permutation(lines[row], original[row]) }
}

// Each probe crosses the same faces as in the original, as many times each, in whatever order.
pub spec fn reads_the_same(lines: [Line], original: [Line], probes: [Int]) -> Bool {
  every column in probes {
    every face: Char {
      face_count(lines, column, face) == face_count(original, column, face)
    }
  }
}

// These are all the rules of the game. They say nothing of words.
pub spec fn is_answer(lines: [Line], original: [Line], probes: [Int]) -> Bool {
  uses_same_pieces(lines, original) and reads_the_same(lines, original, probes)
}

// How many of the lines have this face in the column.
pub spec fn face_count(lines: [Line], column: Int, face: Char) -> Int {
  lines.count(line => face_under(line, column) == face)
}

// The faces that a probe crosses, from top to bottom.
spec fn faces_under(lines: [Line], column: Int) -> [Char] {
  claim every face: Char { result.count_of(face) == face_count(lines, column, face) }

  last = lines.last() else return []
  above = faces_under(lines[..lines.size - 1], column)
  if face_under(last, column) is some(face) { above + [face] } else { above }
}

pub spec fn is_only_answer(original: [Line], probes: [Int]) -> Bool {
  every rival: List<Line> {
    if is_answer(rival, original, probes) { rival == original }
  }
}

// No probe crosses a face more often than it does in the original.
pub spec fn has_no_strays(lines: [Line], original: [Line], probes: [Int]) -> Bool {
  every column in probes {
    every face: Char {
      face_count(lines, column, face) <= face_count(original, column, face)
    }
  }
}

// Once all the pieces are used, a probe that has nothing extra has nothing missing either.
pub proof fn no_strays_is_an_answer(lines: [Line], original: [Line], probes: [Int]) {
  require uses_same_pieces(lines, original) and has_no_strays(lines, original, probes)
  claim is_answer(lines, original, probes)

  prove every column in probes {
    every face: Char {
      face_count(lines, column, face) == face_count(original, column, face)
    }
  } by {
    crosses_as_many(lines, original, column)
    no_more_means_as_many(faces_under(lines, column), faces_under(original, column))
  }
}

proof fn crosses_as_many(lines: [Line], original: [Line], column: Int) {
  require uses_same_pieces(lines, original)
  claim faces_under(lines, column).size == faces_under(original, column).size

  if lines.size > 0 {
    last = lines.size - 1
    prove is_permutation(lines[last], original[last])
    crosses_as_many(lines[..last], original[..last], column)
  }
}

fn count_faces(lines: [Line], column: Int, face: Char) -> Int {
  claim result == face_count(lines, column, face)

  lines.count(line => face_at(line, column) == face)
}

pub fn has_one_answer(original: [Line], probes: [Int]) -> Bool {
  claim result == is_only_answer(original, probes)

  leads_only_to(original, probes, [])
}

// Whether the original is the only answer that could begin with the lines in `done`.
fn leads_only_to(original: [Line], probes: [Int], done: [Line]) -> Bool {
  require done.size <= original.size
  proved require uses_same_pieces(done, original[..done.size])
  proved require has_no_strays(done, original, probes)
  claim if not result { not is_only_answer(original, probes) }
  claim if result {
    every rival: List<Line> {
      if is_answer(rival, original, probes) and rival[..done.size] == done { rival == original }
    }
  }

  if done.size == original.size {
    proof no_strays_is_an_answer(done, original, probes)
    return done == original
  }

  wants = probes.map(column => still_wanted(original, done, column))
  choices = orders(original[done.size], 0, wants)
  for at, line in choices {
    invariant every rival: List<Line> {
      if is_answer(rival, original, probes)
          and rival[..done.size] == done
          and choices[..at].has(rival[done.size]) {
        rival == original
      }
    }

    if not leads_only_to(original, probes, done + [line]) { return false }
  }

  true
}

// The faces that a probe names more often than the finished lines supply them.
data Want { column: Int, faces: List<Char> }

fn still_wanted(original: [Line], done: [Line], column: Int) -> Want {
  claim result.column == column
  claim every face: Char {
    result.faces.has(face) == (face_count(done, column, face) < face_count(original, column, face))
  }

  faces = original
    .filter_map(line => face_at(line, column))
    .filter(face => count_faces(done, column, face) < count_faces(original, column, face))
  Want { column, faces }
}

spec fn suits(wants: [Want], line: [Piece], start: Int) -> Bool {
  every want in wants {
    if face_under(line, want.column - start) is some(face) { want.faces.has(face) }
  }
}

fn allows(wants: [Want], piece: Piece, start: Int) -> Bool {
  wants.all(want => not piece.covers(start, want.column) or want.faces.has(piece.face))
}

// Every order of the tray's pieces, laid from `start`, that only gives probes faces that they want.
fn orders(tray: [Piece], start: Int, wants: [Want]) -> List<Line> {
  claim every line: Line {
    if is_permutation(line, tray) and suits(wants, line, start) { result.has(line) }
  }

  claim every line in result { is_permutation(line, tray) and suits(wants, line, start) }

  if tray.is_empty() { return [[]] }
  var found = List<Line>()
  for at, piece in tray {
    invariant every line: Line {
      if is_permutation(line, tray) and suits(wants, line, start) and tray[..at].has(line[0]) {
        found.has(line)
      }
    }

    invariant every line in found { is_permutation(line, tray) and suits(wants, line, start) }

    if tray[..at].has(piece) or not allows(wants, piece, start) { continue }
    rest = tray[..at] + tray[at + 1..]
    lines = orders(rest, start + piece.width, wants).map(ending => [piece] + ending)
    prove every line: Line {
      if is_permutation(line, tray) and suits(wants, line, start) and line[0] == piece {
        lines.has(line)
      }
    } by {
      rest_is_a_permutation(line, tray, at)
      rest_suits(wants, line, start)
      prove line == [piece] + line[1..]
    }

    found.append(lines)
  }

  found
}

proof fn rest_is_a_permutation(line: [Piece], tray: [Piece], at: Int) {
  require 0 <= at < tray.size and is_permutation(line, tray) and line[0] == tray[at]
  claim is_permutation(line[1..], tray[..at] + tray[at + 1..])
}

proof fn rest_suits(wants: [Want], line: [Piece], start: Int) {
  require line.size > 0 and suits(wants, line, start)
  claim suits(wants, line[1..], start + line[0].width)
}
