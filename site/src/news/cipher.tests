test "every letter changes, no two become one, and widths and spaces stay" (seed: u16) {
  var rng = random.new(seed)
  plain = spell("2THE1QUICK3BROWN4FOX1JUMPS1OVER1A1LAZY1DOG!")
  coded = encipher([plain], edit rng)[0]
  for at, piece in plain {
    expect coded[at].width == piece.width and (coded[at] == piece) == piece.is_space()
    expect coded.find(coded[at]) == plain.find(piece)
  }
}
