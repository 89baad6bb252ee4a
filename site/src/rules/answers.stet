// What counts as an answer to a puzzle, and a search that's proved to miss no second answer.
import ./pieces { Line, Piece, face_at, face_under }

// Each line uses every one of the original line's pieces, once.
pub spec fn uses_same_pieces(lines: [Line], original: [Line]) -> Bool {
  lines.size == original.size
    and every row in 0..lines.size { is_permutation(lines[row], original[row]) }
}

// Each probe crosses the same faces as in the original, as many times each, in whatever order.
pub spec fn reads_the_same(lines: [Line], original: [Line], probes: [Int]) -> Bool {
  every column in probes {
    every face: Char {
      crossings(lines, column, face) == crossings(original, column, face)
    }
  }
}

// These are all the rules of the game. They say nothing of words.
pub spec fn is_answer(lines: [Line], original: [Line], probes: [Int]) -> Bool {
  uses_same_pieces(lines, original) and reads_the_same(lines, original, probes)
}

pub spec fn crossings(lines: [Line], column: Int, face: Char) -> Int {
  lines.count(line => face_under(line, column) == face)
}

fn count_crossings(lines: [Line], column: Int, face: Char) -> Int {
  claim result == crossings(lines, column, face)

  lines.count(line => face_at(line, column) == face)
}

pub fn has_one_answer(original: [Line], probes: [Int]) -> Bool {
  claim if result {
    every rival: List<Line> {
      if is_answer(rival, original, probes) { rival == original }
    }
  }

  is_alone = leads_only_to(original, probes, [])
  prove every rival: List<Line> {
    if is_alone and is_answer(rival, original, probes) { rival == original }
  }

  is_alone
}

// Whether the original is the only answer that could begin with the lines in `done`.
fn leads_only_to(original: [Line], probes: [Int], done: [Line]) -> Bool {
  require done.size <= original.size
  claim if result {
    every rival: List<Line> {
      if is_answer(rival, original, probes) and rival[..done.size] == done { rival == original }
    }
  }

  if done.size == original.size { return done == original }
  choices = orders(original[done.size], 0, Search { original, probes, done })
  for at, line in choices {
    invariant every rival: List<Line> {
      if is_answer(rival, original, probes)
          and rival[..done.size] == done
          and choices[..at].has(rival[done.size]) {
        rival == original
      }
    }

    if not leads_only_to(original, probes, done + [line]) { return false }
  }

  true
}

type Search { original: [Line], probes: [Int], done: [Line] }

// A probe still wants a face if it names it more often than the finished lines supply it.
spec fn is_wanted(search: Search, column: Int, face: Char) -> Bool {
  crossings(search.done, column, face) < crossings(search.original, column, face)
}

spec fn suits(search: Search, line: [Piece], start: Int) -> Bool {
  every column in search.probes {
    if face_under(line, column - start) is some(face) { is_wanted(search, column, face) }
  }
}

fn Search.allows(self, piece: Piece, start: Int) -> Bool {
  claim result == every column in @probes {
    if start <= column < start + piece.width { is_wanted(self, column, piece.face) }
  }

  @probes.all(
    column => not piece.covers(start, column)
      or count_crossings(@done, column, piece.face) < count_crossings(@original, column, piece.face)
  )
}

// Every order of the tray's pieces, laid from `start`, that only gives probes faces that they want.
fn orders(tray: [Piece], start: Int, search: Search) -> List<Line> {
  claim every line: Line {
    if is_permutation(line, tray) and suits(search, line, start) { result.has(line) }
  }

  if tray.is_empty() { return [[]] }
  var found = List<Line>()
  for at, piece in tray {
    invariant every line: Line {
      if is_permutation(line, tray) and suits(search, line, start) and tray[..at].has(line[0]) {
        found.has(line)
      }
    }

    if tray[..at].has(piece) or not search.allows(piece, start) { continue }
    rest = tray[..at] + tray[at + 1..]
    lines = orders(rest, start + piece.width, search).map(ending => [piece] + ending)
    prove every line: Line {
      if is_permutation(line, tray) and suits(search, line, start) and line[0] == piece {
        lines.has(line)
      }
    } by {
      rest_is_a_permutation(line, tray, at)
      rest_suits(search, line, start)
      prove line == [piece] + line[1..]
    }

    found.append(lines)
  }

  found
}

proof fn rest_is_a_permutation(line: [Piece], tray: [Piece], at: Int) {
  require 0 <= at < tray.size and is_permutation(line, tray) and line[0] == tray[at]
  claim is_permutation(line[1..], tray[..at] + tray[at + 1..])
}

proof fn rest_suits(search: Search, line: [Piece], start: Int) {
  require line.size > 0 and suits(search, line, start)
  claim suits(search, line[1..], start + line[0].width)
}
