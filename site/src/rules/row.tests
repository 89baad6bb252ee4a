import random
import ./pieces { spell }

// Its tray is L, O, W and a space.
fn owl() -> Row { Row.spilled(spell("1OWL"), 10) }

expect owl().pieces == spell("LOW1")

test "a piece has to be wholly inside the frame" {
  expect owl().fits(2, 0) and owl().fits(2, 6)
  expect not owl().fits(2, -1) and not owl().fits(2, 7) and not owl().fits(4, 0)
}

test "a piece knocks out those that it lands on, but not those that it touches" {
  var row = owl()
  row.set(0, 0)
  row.set(1, 2)
  row.set(3, 5)
  expect row.has_room(2, 6) and not row.has_room(2, 5)
  row.set(2, 1)
  expect row.starts == [none, none, 1, 5]
  expect row.loose() == [0, 1]
  expect [0, 1, 4, 5, 6].map(column => row.index_at(column)) == [none, 2, 2, 3, none]
}

test "a row can only be read once it's full" {
  var row = owl()
  row.set(2, 0)
  row.set(1, 4)
  row.set(0, 8)
  expect row.line() is none
  row.set(3, 7)
  expect row.line() == spell("WO1L")
  row.lift(1)
  expect row.line() is none
}

test "a dropped piece stays inside the frame, and slides into a gap that it's over" {
  var row = owl()
  expect [-3.0, 0.2, 5.0, 40.0].map(middle => row.landing(2, middle)) == [0, 0, 3, 6]
  row.set(1, 0)
  expect row.landing(2, 3.1) == 3 and row.landing(2, 2.9) == 1
}

test "a row can be read exactly when its tray is empty" (moves: List<(u8, u8)>) {
  var row = Row.spilled(spell("IT1"), 4)
  for (piece, column) in moves {
    (index, start) = (Int(piece % 3), Int(column % 4))
    if row.fits(index, start) { row.set(index, start) }
    expect (row.line() is not none) == row.loose().is_empty()
  }
}

test "a line reads as it's typed, whatever was set there before" (
  moves: List<(u8, u8)>,
  seed: u16,
) {
  var line = spell("1TITTLE1"), rng = random.new(seed)
  rng.shuffle(edit line)
  var row = Row.spilled(line, 13)
  for (piece, column) in moves {
    (index, start) = (Int(piece % 8), Int(column % 13))
    if row.fits(index, start) { row.set(index, start) }
  }

  for at, piece in line {
    column = total_width(line[..at])
    row.set(row.find_to_type(piece, column) else panic("it's one of the line's"), column)
  }

  expect row.line() == line
}
