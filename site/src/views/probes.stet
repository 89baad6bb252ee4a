// The probes: a ticket above the frame, and a needle down through it.
import ../hand
import ../rules/clashes { ShownNote, underlines }
import ../rules/pieces { blank, face_name }
import ../rules/tickets { Ticket }

pub view Probes(tickets: [Ticket], notes: [ShownNote]) {
  <ul class="probes" aria-label="Probes">
    for ticket in tickets {
      <Probe ticket={ticket} underlined={underlines(ticket, notes)}/>
    }
  </ul>
}

view Probe(ticket: Ticket, underlined: [Bool]) {
  <li class="probe {ticket.verdict().name}" style.--column={ticket.column}>
    <div class="ticket" role="img" aria-label={describe(ticket, underlined)}>
      for at, mark in ticket.marks key at {
        <span
          class="mark"
          class.sought={hand.piece?.face == mark.face}
          class.found={mark.is_met}
          class.noted={underlined[at]}
          class.blank={mark.face == blank}
        >
          "{mark.face}"
        </span>
      }
    </div>
  </li>
}

fn describe(ticket: Ticket, underlined: [Bool]) -> Text {
  var marks = List<Text>()
  for at, mark in ticket.marks {
    state = if mark.is_met { " (set)" } else if underlined[at] { " (noted)" } else { "" }
    marks.push("{face_name(mark.face)}{state}")
  }

  named = "Column {ticket.column + 1} names {marks.join(", ")}"
  if ticket.strays.is_empty() { return named }
  "{named}. It has a stray {ticket.strays.map(face_name).join(" and ")}"
}
