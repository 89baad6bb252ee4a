// Why counting the options gives true reasons.
part of deduction

spec fn Option.is_in(self, frame: Frame) -> Bool {
  is_open(@move, frame) and @piece == frame.piece(@move.id)
}

spec fn offers(options: [Option], at: Int, piece: Piece, start: Int) -> Bool {
  any option in options {
    option.move.id.row == at and option.piece == piece and option.move.start == start
  }
}

spec fn covers_row(options: [Option], row: Row, at: Int, tickets: [Ticket]) -> Bool {
  every piece: Piece {
    every start in 0..row.width {
      if could_go(row, tickets, piece, start) { offers(options, at, piece, start) }
    }
  }
}

// Wherever a piece could go, there's an option for it.
spec fn misses_none(options: [Option], frame: Frame, tickets: [Ticket]) -> Bool {
  every at in 0..frame.rows.size { covers_row(options, frame.rows[at], at, tickets) }
}

proof fn only_place_holds(
  option: Option,
  options: [Option],
  frame: Frame,
  tickets: [Ticket],
  copies: Int,
) {
  require options.has(option) and option.is_in(frame) and misses_none(options, frame, tickets)
  require copies == options.count(
    other => other.move.id.row == option.move.id.row and other.piece == option.piece
  )
  claim other_places(frame.rows[option.move.id.row], tickets, option.piece, option.move.start)
    < copies

  row = frame.rows[option.move.id.row]
  one_item_to_spare(
    row.width,
    place => place != option.move.start and could_go(row, tickets, option.piece, place),
    options,
    other => other.move.id.row == option.move.id.row and other.piece == option.piece,
    other => other.move.start,
    option,
  )
}

proof fn only_filler_holds(
  option: Option,
  options: [Option],
  frame: Frame,
  tickets: [Ticket],
  column: Int,
) {
  require options.has(option) and option.is_in(frame) and misses_none(options, frame, tickets)
  require is_over(option.piece, option.move.start, column)
  require 1 == options.count(
    other => other.move.id.row == option.move.id.row
      and is_over(other.piece, other.move.start, column)
  )
  claim not has_other_filler(
    frame.rows[option.move.id.row],
    tickets,
    option.piece,
    option.move.start,
    column,
  )
}

proof fn probe_needs_it_holds(
  option: Option,
  options: [Option],
  frame: Frame,
  tickets: [Ticket],
  ticket: Ticket,
) {
  require options.has(option) and option.is_in(frame) and misses_none(options, frame, tickets)
  require is_over(option.piece, option.move.start, ticket.column)
  claim other_suppliers(frame, tickets, option.move, option.piece, ticket.column) < options.count(
    other => other.piece.face == option.piece.face
      and is_over(other.piece, other.move.start, ticket.column)
  )

  one_item_to_spare(
    frame.rows.size,
    at => could_supply(frame, tickets, option.move, option.piece, ticket.column, at),
    options,
    other => other.piece.face == option.piece.face
      and is_over(other.piece, other.move.start, ticket.column),
    other => other.move.id.row,
    option,
  )
}
