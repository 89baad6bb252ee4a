test "a sentence is set only if it makes the right number of full lines" {
  var rng = random.new(1)
  expect typeset("owl eats jam", 2, 19, edit rng) is none
  expect typeset("owl eats ham pie", 3, 19, edit rng) is none
  expect typeset("wombat", 1, 10, edit rng) is none
  expect typeset("owl eats", 1, 19, edit rng) == some([spell("OWL1EATS")])
  expect typeset("owl eats", 2, 17, edit rng) == some([spell("4OWL4"), spell("4EATS4")])
}

test "every line is full, and still reads as its words" (seed: u16) {
  var rng = random.new(seed)
  lines = typeset("smug owl eats a big pie", 2, 27, edit rng) else panic("it fits")
  expect lines.map(line => total_width(line)) == [27, 27]
  expect lines.map(line => pieces.wording(line)) == ["SMUG OWL", "EATS A BIG PIE"]
}
