// A puzzle that keeps the brief's rules. There's no way to make one that doesn't.
import ./answers { has_one_answer, is_answer, is_only_answer }
import ./pieces { Line, total_width }
import ./solution { can_be_deduced, deduced_answer_is_the_only_one }

pub type Puzzle {
  pub readonly lines: List<Line>,
  pub readonly width: Int,
  pub readonly probes: List<Int>,
}
  // Every line fills the frame exactly, and every probe is inside the frame.
  claim every line in @lines { total_width(line) == @width }
  claim every column in @probes { 0 <= column < @width }
  // The pieces and the probes allow no other answer, whether or not it spells anything.
  claim every rival: List<Line> {
    if is_answer(rival, @lines, @probes) { rival == @lines }
  }

pub fn Puzzle.checked(take lines: List<Line>, width: Int, take probes: List<Int>) -> Puzzle? {
  // No fair puzzle is thrown away.
  claim (result is not none)
    == ((every line in lines { total_width(line) == width })
      and (every column in probes { 0 <= column < width })
      and is_only_answer(lines, probes))
  claim if result is some(puzzle) {
    puzzle.lines == lines and puzzle.width == width and puzzle.probes == probes
  }

  if not lines.all(line => total_width(line) == width) { return none }
  if not probes.all(column => 0 <= column < width) { return none }

  // The search can take half a minute at a story's size, and no story needs it.
  if can_be_deduced(lines, width, probes) {
    proof deduced_answer_is_the_only_one(lines, width, probes)
  } else if not has_one_answer(lines, probes) {
    return none
  }

  Puzzle { lines, width, probes }
}

pub fn Puzzle.accepts(self, lines: List<Line>) -> Bool {
  // Nobody who keeps the rules is told that they're wrong, and nobody who breaks one wins.
  claim result == is_answer(lines, @lines, @probes)
  claim if result {
    every line in lines { total_width(line) == @width }
  }

  lines == @lines
}
