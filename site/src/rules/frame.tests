import ./pieces { spell }
import ./samples { set_text }

test "a frame is read once all of its rows are full" {
  var frame = Frame.spilled([spell("CAT"), spell("OX2")], 8)
  set_text(edit frame, 0, 0, "ACT")
  set_text(edit frame, 1, 2, "OX")
  expect frame.loose_count() == 1 and frame.moves().size == 5 and frame.lines() is none
  expect frame.faces_in(1) == ['A'] and frame.faces_in(5) == ['C', 'X']
  set_text(edit frame, 1, 0, "2")
  expect frame.lines() == some([spell("ACT"), spell("2OX")])
}

test "identical pieces read the same whichever way round they're set" {
  (first, second) = each((3, 6), (6, 3))
  var frame = Frame.spilled([spell("ZOO")], 9)
  set_text(edit frame, 0, 0, "Z")
  frame.set(Move { id: PieceId { row: 0, index: 0 }, start: first })
  frame.set(Move { id: PieceId { row: 0, index: 1 }, start: second })
  expect frame.lines() == some([spell("ZOO")])
}
