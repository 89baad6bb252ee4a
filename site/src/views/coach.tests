import test_tabs { open_tab }
import ../news/story { StoryId, write_story }
import ../player { coach, type_in }
import ../rules/frame { Frame, Move, PieceId }
import ../rules/play { tickets }

test "a complaint says what the ticket names" with test_tabs {
  (number, symbols, expected) = each(
    (2, "2n", "The ticket for column 3 names no N."),
    (1, "lobstersnubs1a1o", "The ticket for column 4 names no other O."),
    (1, "lobstern1", "The ticket for column 4 names no space."),
    (2, "3newt2p2", "The ticket for column 3 names no other space."),
  )
  tab = open_tab("/?edition=morning&story={number}")
  type_in(tab, symbols)
  expect coach(tab) == expected
}

// Takes a story, and sets pieces anywhere: each is a line, a place in its tray and a column.
test "a complaint is true of the ticket and the frame that the player sees" (
  number: u8,
  drops: List<(u8, u8, u8)>,
) {
  puzzle = write_story(StoryId { edition: :morning, number: 1 + number % 8 }).puzzle
  moves = drops.map(((row, index, start)) => Move {
    id: PieceId { row: row % 3, index: index % 8 },
    start: start % 16,
  })

  frame = Frame.restored(puzzle.lines, puzzle.width, moves)
  for ticket in tickets(puzzle, frame).filter(shown => shown.verdict() == :broken) {
    set = frame.faces_in(ticket.column)
    truths = set.filter_map(face => {
      named = ticket.marks.count(mark => mark.face == face)
      if set.count(other => other == face) <= named { return none }
      amount = if named > 0 { "no other" } else { "no" }
      name = if face == ' ' { "space" } else { "{face}" }
      some("The ticket for column {ticket.column + 1} names {amount} {name}.")
    })

    expect truths.has(complaint(ticket))
  }
}
