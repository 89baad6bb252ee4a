test "every letter has an outline of its own" {
  outlines = pieces.spell("ABCDEFGHIJKLMNOPQRSTUVWXYZ!").map(piece => "{outline(piece.face)}")
  expect Set.of(outlines).size == 27 and not outlines.has("")
}
