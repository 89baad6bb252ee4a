// Chooses where the probes go.
import random { Rng }
import ./deduction { deductions }
import ./frame { Frame }
import ./pieces { Line }
import ./reports { report }

// Begins with a probe in every column, and takes away each one that deduction can do without,
// while there are more than `fewest`. Gives none if even all of them aren't enough.
pub fn choose_probes(lines: [Line], width: Int, fewest: Int, edit rng: Rng) -> List<Int>? {
  var probes = List.filled_by(width, column => column)
  if not can_be_deduced(lines, width, probes) { return none }
  for column in rng.sample(probes, probes.size) {
    if probes.size <= fewest { break }
    others = probes.filter(probe => probe != column)
    if can_be_deduced(lines, width, others) { probes = others }
  }

  probes
}

pub fn can_be_deduced(lines: [Line], width: Int, probes: [Int]) -> Bool {
  var frame = Frame.spilled(lines, width)
  while frame.loose_count() > 0 {
    forced = deductions(frame, probes.map(column => report(lines, column, frame)))
    if forced.is_empty() { return false }
    for step in forced { frame.set(step.move) }
  }

  true
}
