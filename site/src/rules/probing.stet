// Chooses where the probes go.
import random { Rng }
import ./pieces { Line }
import ./solution { can_be_deduced }

// Begins with a probe in every column, and takes away each one that deduction can do without,
// while there are more than `fewest`. Gives none if even all of them aren't enough.
pub fn choose_probes(lines: [Line], width: Int, fewest: Int, edit rng: Rng) -> List<Int>? {
  claim if result is some(chosen) { can_be_deduced(lines, width, chosen) }
  claim if result is some(chosen) { chosen.size <= width }

  var probes = List.filled_by(width, column => column)
  if not can_be_deduced(lines, width, probes) { return none }
  for column in rng.sample(probes, probes.size) {
    if probes.size <= fewest { break }
    others = probes.filter(probe => probe != column)
    if can_be_deduced(lines, width, others) { probes = others }
  }

  probes
}
