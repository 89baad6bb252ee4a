// Solves a puzzle from an empty frame, by forced moves alone.
import ./answers { is_answer, is_only_answer, uses_same_pieces }
import ./deduction { Deduction, deductions }
import ./frame { Frame, Move, right_moves_make_a_part }
import ./pieces { Line, Piece, order_keeps_width, stands_in, total_width }
import ./reasons { Reason, forced_moves_are_right, is_on_track }
import ./row { full_row_has_one_line }
import ./tickets { Ticket, ticket_for }

part proofs/solution

// A step names a piece, and not which copy of it, so it can be taken in another frame too.
pub data Step { row: Int, piece: Piece, start: Int, reason: Reason }

pub fn can_be_deduced(lines: [Line], width: Int, probes: [Int]) -> Bool {
  solve(lines, width, probes) is not none
}

// Each step is forced by the ones before it. Gives none if they run out with pieces still to set.
pub fn solve(lines: [Line], width: Int, probes: [Int]) -> List<Step>? {
  spec is_full = every line in lines { total_width(line) == width }
  claim if is_full and result is some(steps) {
    any end: Frame { end.has_empty_trays() and leads_to(steps, end, lines) }
  }

  claim if is_full and result is some(steps) { has_no_guess(steps, lines, probes) }

  var frame = Frame.spilled(lines, width), steps = List<Step>()
  while frame.loose_count() > 0 {
    invariant if is_full {
      leads_to(steps, frame, lines) and has_no_guess(steps, lines, probes)
    }

    tickets = probes.map(column => ticket_for(lines, column, frame))
    prove if is_full { is_on_track(lines, frame, tickets) } by {
      right_moves_make_a_part(frame, lines)
    }

    forced = deductions(frame, tickets)
    if forced.is_empty() { return none }
    spec before = frame
    for found in forced {
      invariant if is_full { leads_to(steps, frame, lines) }

      spec earlier = steps
      take_step(found, edit frame, edit steps)
      prove if is_full { has_no_guess(steps, lines, probes) } by {
        forced_step_is_no_guess(
          earlier,
          steps[earlier.size],
          found.move,
          before,
          tickets,
          lines,
          probes,
        )
      }
    }
  }

  steps
}

fn take_step(found: Deduction, edit frame: Frame, edit steps: List<Step>) {
  claim frame.has_same_pieces(old frame)
  claim steps
    == old steps + [
      Step {
        row: found.move.id.row,
        piece: frame.piece(found.move.id),
        start: found.move.start,
        reason: found.reason,
      },
    ]
  claim every lines: List<Line> {
    if leads_to(old steps, old frame, lines)
        and stands_in(lines[found.move.id.row], frame.piece(found.move.id), found.move.start) {
      leads_to(steps, frame, lines)
    }
  }

  (id, start) = (found.move.id, found.move.start)
  steps.push(Step { row: id.row, piece: frame.piece(id), start, reason: found.reason })
  frame.set(found.move)
}

// Each step is one of the answer's moves, and they account for every piece that's set in the frame.
pub spec fn leads_to(steps: [Step], frame: Frame, lines: [Line]) -> Bool {
  frame.is_for(lines)
    and (every step in steps {
      0 <= step.row < lines.size and stands_in(lines[step.row], step.piece, step.start)
    })
    and every move: Move {
      if frame.has_made(move) {
        any step in steps {
          step.row == move.id.row
            and step.piece == frame.piece(move.id)
            and step.start == move.start
        }
      }
    }
}

pub spec fn has_no_guess(steps: [Step], lines: [Line], probes: [Int]) -> Bool {
  opaque

  every at in 0..steps.size { is_forced(steps[at], steps[..at], lines, probes) }
}

// The step's reason is true of a frame that has only the earlier steps' pieces, and of its tickets.
spec fn is_forced(step: Step, earlier: [Step], lines: [Line], probes: [Int]) -> Bool {
  opaque

  any frame: Frame {
    any shown: List<Ticket> {
      any move: Move {
        leads_to(earlier, frame, lines)
          and are_probed(shown, frame, lines, probes)
          and step.explains(move, frame, shown)
      }
    }
  }
}

spec fn are_probed(shown: [Ticket], frame: Frame, lines: [Line], probes: [Int]) -> Bool {
  every ticket in shown {
    probes.has(ticket.column) and ticket.is_true_of(lines, frame)
  }
}

spec fn Step.explains(self, move: Move, frame: Frame, shown: [Ticket]) -> Bool {
  @reason.holds(move, frame, shown)
    and @row == move.id.row
    and @piece == frame.piece(move.id)
    and @start == move.start
}

proof fn forced_step_is_no_guess(
  earlier: [Step],
  step: Step,
  move: Move,
  frame: Frame,
  shown: List<Ticket>,
  lines: [Line],
  probes: [Int],
) {
  require has_no_guess(earlier, lines, probes) and leads_to(earlier, frame, lines)
  require are_probed(shown, frame, lines, probes) and step.explains(move, frame, shown)
  claim has_no_guess(earlier + [step], lines, probes)
}
