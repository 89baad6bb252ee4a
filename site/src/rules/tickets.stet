// What each probe names, and how that compares with the pieces that have been set.
import ./answers { face_count }
import ./frame { Frame }
import ./pieces { Line, blank, face_at, face_under }

pub data Mark { face: Char, is_met: Bool }

// The strays are faces in the probe's column that it doesn't name, or not so many times.
pub data Ticket { key column: Int, marks: List<Mark>, strays: List<Char> }

pub type Verdict = open | met | broken

// The faces that a probe crosses. They're sorted, with spaces last, to hide which line has which.
pub fn faces_named(lines: [Line], column: Int) -> List<Char> {
  claim is_permutation(result, lines.filter_map(line => face_under(line, column)))
  claim every face: Char { result.count_of(face) == face_count(lines, column, face) }
  claim every at in 1..result.size { is_in_order(result[at - 1], result[at]) }

  lines.filter_map(line => face_at(line, column)).sorted_by(face => (face == blank, face))
}

pub spec fn is_in_order(face: Char, next: Char) -> Bool {
  next == blank or (face != blank and face <= next)
}

pub fn ticket_for(lines: [Line], column: Int, frame: Frame) -> Ticket {
  claim result.column == column and result.is_true_of(lines, frame) and result.is_sorted()

  named = faces_named(lines, column)
  var marks = List<Mark>(), strays = frame.faces_in(column)
  for done, face in named {
    invariant marks.size == done and every at in 0..done { marks[at].face == named[at] }
    invariant every other: Char {
      tallies(marks, strays, other, named[..done].count_of(other), frame.face_count(column, other))
    }

    found = strays.find(face)
    if found is some(at) { _ = strays.remove(at) }
    marks.push(Mark { face, is_met: found is not none })
  }

  Ticket { column, marks, strays }
}

// It names what its probe crosses in these lines, and compares that with what's set in the frame.
pub spec fn Ticket.is_true_of(self, lines: [Line], frame: Frame) -> Bool {
  every face: Char {
    tallies(
      @marks,
      @strays,
      face,
      face_count(lines, @column, face),
      frame.face_count(@column, face),
    )
  }
}

// A face has `named` marks. Each piece that's set crosses one off, and any more are strays.
spec fn tallies(marks: [Mark], strays: [Char], face: Char, named: Int, set: Int) -> Bool {
  marks.count(mark => mark.face == face and mark.is_met) == min(named, set)
    and marks.count(mark => mark.face == face and not mark.is_met) == max(named - set, 0)
    and strays.count_of(face) == max(set - named, 0)
}

pub spec fn Ticket.is_sorted(self) -> Bool {
  every at in 1..@marks.size { is_in_order(@marks[at - 1].face, @marks[at].face) }
}

// How many more pieces with this face have to cross the probe.
pub fn Ticket.lacks(self, face: Char) -> Int {
  @marks.count(mark => mark.face == face and not mark.is_met)
}

pub fn Ticket.verdict(self) -> Verdict {
  if not @strays.is_empty() { return :broken }
  if @marks.all(mark => mark.is_met) { :met } else { :open }
}

// A ticket is red if some face is set too often, and green if each is set just often enough.
pub proof fn verdict_follows_counts(ticket: Ticket, lines: [Line], frame: Frame) {
  require ticket.is_true_of(lines, frame)
  claim (ticket.verdict() == :broken) == any face: Char {
    frame.face_count(ticket.column, face) > face_count(lines, ticket.column, face)
  }

  claim (ticket.verdict() == :met) == every face: Char {
    frame.face_count(ticket.column, face) == face_count(lines, ticket.column, face)
  }

  if ticket.strays.first() is some(face) {
    prove frame.face_count(ticket.column, face) > face_count(lines, ticket.column, face)
  } else if ticket.marks.first_where(mark => not mark.is_met) is some(unmet) {
    prove ticket.lacks(unmet.face) > 0
    prove frame.face_count(ticket.column, unmet.face) < face_count(lines, ticket.column, unmet.face)
  }
}
