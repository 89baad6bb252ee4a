// One sentence under the frame, which says how things stand and what to do next.
import ../game
import ../hand
import ../hinting
import ../rules/pieces { face_name }
import ../rules/tickets { Ticket }

pub view Coach() {
  <p class="coach" class.hint={hinting.hint is not none} role="status">{advice()}</p>
}

fn advice() -> Text {
  if hinting.hint is some(hint) { return hint.explain(game.frame) }
  if hand.held is some(id) {
    ending = if game.frame.start(id) is none { "" } else { ", or choose its tray to put it back" }
    return "Choose a place in line {id.row + 1} for the {game.frame.piece(id).name()}{ending}."
  }

  if game.is_solved { return "Every probe agrees. Roll the press!" }
  if game.tickets.first_where(ticket => ticket.verdict() == :broken) is some(ticket) {
    return complaint(ticket)
  }

  for note in game.shown_notes {
    if note.clash is some(clash) { return clash.explain(note.at) }
  }

  if game.frame.is_empty() and game.id.edition == :cipher {
    return "This story came in code, so only the probes and the widths can help. The press will decode it."
  }

  if game.frame.is_empty() {
    return "Drag each tray’s pieces into its line. A ticket names what its probe must cross, in no particular order."
  }

  met = game.tickets.count(ticket => ticket.verdict() == :met)
  "{game.frame.loose_count().with_noun("piece", "pieces")} to set. {met} of {game.tickets.size} probes satisfied."
}

fn complaint(ticket: Ticket) -> Text {
  stray = ticket.strays[0]
  named = ticket.marks.count(mark => mark.face == stray)
  amount = if named == 0 { "no" } else { "no other" }
  "The ticket for column {ticket.column + 1} names {amount} {face_name(stray)}."
}
