// Solves a puzzle from an empty frame, by forced moves alone.
import ./deduction { deductions }
import ./frame { Frame }
import ./pieces { Line, Piece }
import ./reasons { Reason }
import ./reports { report }

// A step names a piece, and not which copy of it, so it can be taken in another frame too.
pub data Step { row: Int, piece: Piece, start: Int, reason: Reason }

pub fn can_be_deduced(lines: [Line], width: Int, probes: [Int]) -> Bool {
  solve(lines, width, probes) is not none
}

// Each step is forced by the ones before it. Gives none if they run out with pieces still to set.
pub fn solve(lines: [Line], width: Int, probes: [Int]) -> List<Step>? {
  var frame = Frame.spilled(lines, width), steps = List<Step>()
  while frame.loose_count() > 0 {
    forced = deductions(frame, probes.map(column => report(lines, column, frame)))
    if forced.is_empty() { return none }
    for found in forced {
      (id, start) = (found.move.id, found.move.start)
      steps.push(Step { row: id.row, piece: frame.piece(id), start, reason: found.reason })
      frame.set(found.move)
    }
  }

  steps
}
