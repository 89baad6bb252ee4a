// Why a puzzle that needs no guess has no second answer.
part of solution

// Any answer has to take each forced step, and those steps fill the frame.
pub proof fn deduced_answer_is_the_only_one(lines: [Line], width: Int, probes: [Int]) {
  require every line in lines { total_width(line) == width }
  require can_be_deduced(lines, width, probes)
  claim is_only_answer(lines, probes)

  steps = solve(lines, width, probes) else return
  prove every rival: List<Line> {
    every end: Frame {
      if is_answer(rival, lines, probes) and end.has_empty_trays() and leads_to(steps, end, lines) {
        rival == lines
      }
    }
  } by {
    rival_takes_every_step(steps, steps.size, rival, lines, probes)
    rival_has_what_is_set(steps, end, rival, lines)
    right_moves_make_a_part(end, lines)
    prove every at in 0..lines.size { rival[at] == lines[at] } by {
      full_row_has_one_line(end.rows[at], rival[at], lines[at])
    }
  }
}

spec fn takes(lines: [Line], step: Step) -> Bool {
  0 <= step.row < lines.size and stands_in(lines[step.row], step.piece, step.start)
}

proof fn rival_takes_every_step(
  steps: [Step],
  count: Int,
  rival: [Line],
  lines: [Line],
  probes: [Int],
) {
  require 0 <= count <= steps.size
  require has_no_guess(steps, lines, probes) and is_answer(rival, lines, probes)
  claim every step in steps[..count] { takes(rival, step) }
  decreases count

  if count == 0 { return }
  rival_takes_every_step(steps, count - 1, rival, lines, probes)
  rival_takes_forced_step(steps[count - 1], steps[..count - 1], rival, lines, probes)
}

// A rival has the same pieces and tickets, so a step's reason holds for it too.
proof fn rival_takes_forced_step(
  step: Step,
  earlier: [Step],
  rival: [Line],
  lines: [Line],
  probes: [Int],
) {
  require is_forced(step, earlier, lines, probes) and is_answer(rival, lines, probes)
  require every other in earlier { takes(rival, other) }
  claim takes(rival, step)

  prove every frame: Frame {
    every shown: List<Ticket> {
      every move: Move {
        if leads_to(earlier, frame, lines)
            and are_probed(shown, frame, lines, probes)
            and step.explains(move, frame, shown) {
          takes(rival, step)
        }
      }
    }
  } by {
    rival_has_what_is_set(earlier, frame, rival, lines)
    forced_moves_are_right(step.reason, move, rival, frame, shown)
  }
}

proof fn rival_has_what_is_set(steps: [Step], frame: Frame, rival: [Line], lines: [Line]) {
  require leads_to(steps, frame, lines) and uses_same_pieces(rival, lines)
  require every step in steps { takes(rival, step) }
  claim frame.is_part_of(rival)

  prove every at in 0..lines.size { frame.rows[at].is_for(rival[at]) } by {
    order_keeps_width(rival[at], lines[at])
  }

  right_moves_make_a_part(frame, rival)
}
