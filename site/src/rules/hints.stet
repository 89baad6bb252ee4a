// Picks a hint, and puts its reasoning into words.
import ./deduction { Deduction, deductions }
import ./frame { Frame, Move, right_moves_make_a_part }
import ./notes { Crossing }
import ./pieces { Line, Piece, face_name, stands_in, total_width }
import ./reasons { is_on_track }
import ./tickets { Ticket }

pub type Hint = misplaced(Move) | wrong_note(Crossing) | forced(Deduction)

// A wrong piece, or else a move that's forced in the frame as it stands. The wrong piece comes
// first, since deductions from it would be wrong too.
pub fn hint_from_frame(lines: [Line], frame: Frame, tickets: [Ticket]) -> Hint? {
  claim if frame.is_for(lines) {
    (result is some(:misplaced(_))) == not frame.is_part_of(lines)
  }

  claim if result is some(:misplaced(move)) {
    frame.has_made(move) and not stands_in(lines[move.id.row], frame.piece(move.id), move.start)
  }

  claim if result is none { deductions(frame, tickets).is_empty() }
  claim if result is some(:forced(step)) { step.reason.holds(step.move, frame, tickets) }
  claim if result is some(:forced(step)) and is_on_track(lines, frame, tickets) {
    stands_in(lines[step.move.id.row], frame.piece(step.move.id), step.move.start)
  }

  if frame.moves().first_where(move => not is_right(move, lines, frame)) is some(move) {
    return :misplaced(move)
  }

  proof if frame.is_for(lines) { right_moves_make_a_part(frame, lines) }

  // The more probes a piece crosses, the easier it is to see why it goes there.
  :forced(try deductions(frame, tickets).max_by(step => probes_crossed(step.move, frame, tickets)))
}

fn is_right(move: Move, lines: [Line], frame: Frame) -> Bool {
  line = lines[move.id.row]
  any at in 0..line.size {
    line[at] == frame.piece(move.id) and total_width(line[..at]) == move.start
  }
}

fn probes_crossed(move: Move, frame: Frame, tickets: [Ticket]) -> Int {
  tickets.count(ticket => frame.piece(move.id).covers(move.start, ticket.column))
}

pub fn Hint.move(self) -> Move? {
  match self {
    :misplaced(move) => move
    :wrong_note(_) => none
    :forced(step) => step.move
  }
}

pub fn Hint.explain(self, frame: Frame) -> Text {
  match self {
    :misplaced(move) => explain_misplaced(move, frame.piece(move.id))
    :wrong_note(at) => "Your note in {at.name()} is wrong."
    :forced(step) => explain_forced(step, frame.piece(step.move.id))
  }
}

fn explain_misplaced(move: Move, piece: Piece) -> Text {
  "Line {move.id.row + 1}’s {piece.name()} doesn’t belong in {piece.span(move.start)}."
}

fn explain_forced(step: Deduction, piece: Piece) -> Text {
  (name, line, span) = (piece.name(), step.move.id.row + 1, piece.span(step.move.start))
  elsewhere = "would cross a probe that doesn’t need it, or leave a gap that the tray can’t fill."
  match step.reason {
    :only_place(1) => "Line {line}’s {name} must go in {span}. Anywhere else, it {elsewhere}"
    :only_place(copies) => "Line {line} has just {copies} places for its {name}s, and one is {span}. Elsewhere, each {elsewhere}"
    :only_filler(column) => "Something must cover column {column + 1} of line {line}. The probes and the widths allow only the {name}, in {span}."
    :probe_needs_it(column) => "The probe in column {column + 1} can’t get its {face_name(piece.face)} unless line {line}’s {name} goes in {span}."
  }
}
