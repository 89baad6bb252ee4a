import ./answers { has_one_answer }
import ./pieces { spell }

test "lines that no probes could tell apart get none" {
  var rng = random.new(1)
  expect choose_probes([spell("NO"), spell("ON")], 6, 0, edit rng) is none
}

// These lines share most of their letters, which is where a careless deduction would go wrong.
test "the chosen probes leave one answer, even for gibberish" (seed: u16) {
  var rng = random.new(seed)
  var lines: List<Line> = [spell("WAIT2E"), spell("TWEE1A"), spell("AIIET14")]
  for edit line in lines { rng.shuffle(edit line) }

  probes = choose_probes(lines, 14, 0, edit rng) else return
  expect has_one_answer(lines, probes)
}
