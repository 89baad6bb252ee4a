// Disguises a headline, so that nobody can solve it as an anagram.
import random { Rng }
import ../rules/pieces { Line, Piece, spell }

// Swaps each letter for a different one of the same width, the same way throughout.
pub fn encipher(lines: [Line], edit rng: Rng) -> List<Line> {
  var alphabet = spell("ABCDEFGHIJKLMNOPQRSTUVWXYZ!"), swaps = Map<Piece, Piece>()
  rng.shuffle(edit alphabet)
  for width in 1..=4 {
    ring = alphabet.filter(letter => letter.width == width)
    for at, letter in ring { swaps[letter] = ring[(at + 1) % ring.size] }
  }

  lines.map(line => line.map(piece => swaps.get(piece) else piece))
}
