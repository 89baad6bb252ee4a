expect spell("WAIT2").map(piece => Int(piece.width)) == [4, 3, 1, 2, 2]
expect spell("A3").map(piece => piece.name()) == ["A", "3-unit space"]
expect total_width(spell("1OWL4")) == 14

test "a probe meets the piece that covers its column, and nothing beyond the line" {
  line = spell("I2AT")
  expect List.filled_by(8, column => "{face_at(line, column) else '?'}").join("") == "I  AAATT"
  expect face_at(line, -1) is none and face_at(line, 8) is none
}
