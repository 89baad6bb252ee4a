// Breaks a sentence into lines, and pads each with spaces until it fills the frame exactly.
import random { Rng }
import ../rules/pieces { Line, Piece, space, spell, total_width }

const widest_space = 4

// Gives none if the sentence doesn't make exactly this many lines.
pub fn typeset(sentence: Str, line_count: Int, width: Int, edit rng: Rng) -> List<Line>? {
  claim if result is some(lines) { lines.size == line_count }

  groups = wrap(sentence.upper_ascii().split(' ').list().map(spell), width)
  if groups.size != line_count { return none }
  var lines = List<Line>()
  for words in groups { lines.push(try justify(words, width, edit rng)) }

  lines
}

fn wrap(words: [Line], width: Int) -> List<List<Line>> {
  var groups = List<List<Line>>(), group = List<Line>()
  for word in words {
    if not group.is_empty() and tightest_width(group) + 1 + total_width(word) > width {
      groups.push(replace(edit group, []))
    }

    group.push(word)
  }

  groups + [group]
}

fn tightest_width(words: [Line]) -> Int { words.sum(word => total_width(word)) + words.size - 1 }

// Each gap gets at most one space, since no probe could tell the order of two that touch.
fn justify(words: [Line], width: Int, edit rng: Rng) -> Line? {
  gaps = try share_out(width - tightest_width(words), words.size, edit rng)
  var line = List<Piece>()
  for at, gap in gaps {
    if gap > 0 { line.push(space(gap)) }
    if words.get(at) is some(word) { line.extend(word) }
  }

  line
}

// The widths of the gaps before, between and after the words, with the slack spread at random.
fn share_out(slack: Int, word_count: Int, edit rng: Rng) -> List<Int>? {
  if slack < 0 { return none }
  places = List.filled_by(word_count + 1, at => at)
  var gaps = places.map(at => if 0 < at < word_count { 1 } else { 0 })
  for _ in 0..slack {
    widened = try rng.choice(places.filter(at => gaps[at] < widest_space))
    gaps[widened] += 1
  }

  gaps
}
