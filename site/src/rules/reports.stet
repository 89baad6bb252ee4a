// What each probe names, and how that compares with the pieces that have been set.
import ./answers { crossings }
import ./frame { Frame }
import ./pieces { Line, face_at, face_under }

pub data Mark { face: Char, is_met: Bool }

// The strays are faces in the probe's column that it doesn't name, or not so many times.
pub data Report { key column: Int, marks: List<Mark>, strays: List<Char> }

pub type Verdict = open | met | broken

// The faces that a probe crosses. They're sorted, with spaces last, to hide which line has which.
pub fn faces_named(lines: [Line], column: Int) -> List<Char> {
  claim is_permutation(result, lines.filter_map(line => face_under(line, column)))
  claim every face: Char { result.count_of(face) == crossings(lines, column, face) }
  claim every at in 1..result.size { ticket_order(result[at - 1]) <= ticket_order(result[at]) }

  lines.filter_map(line => face_at(line, column)).sorted_by(ticket_order)
}

fn ticket_order(face: Char) -> Char {
  if face == pieces.blank { '~' } else { face }
}

pub fn report(lines: [Line], column: Int, frame: Frame) -> Report {
  var marks = List<Mark>(), strays = frame.faces_in(column)
  for face in faces_named(lines, column) {
    found = strays.find(face)
    if found is some(at) { _ = strays.remove(at) }
    marks.push(Mark { face, is_met: found is not none })
  }

  Report { column, marks, strays }
}

// How many more pieces with this face have to cross the probe.
pub fn Report.lacks(self, face: Char) -> Int {
  @marks.count(mark => mark.face == face and not mark.is_met)
}

pub fn Report.verdict(self) -> Verdict {
  if not @strays.is_empty() { return :broken }
  if @marks.all(mark => mark.is_met) { :met } else { :open }
}
