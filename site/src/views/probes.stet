// The probes: a ticket above the frame, and a needle down through it.
import ../hand
import ../rules/clashes { ShownNote, underlines }
import ../rules/pieces { blank, face_name }
import ../rules/reports { Report }

pub view Probes(reports: [Report], notes: [ShownNote]) {
  <ul class="probes" aria-label="Probes">
    for report in reports {
      <Probe report={report} underlined={underlines(report, notes)}/>
    }
  </ul>
}

view Probe(report: Report, underlined: [Bool]) {
  <li class="probe {report.verdict().name}" style.--column={report.column}>
    <div class="ticket" role="img" aria-label={describe(report, underlined)}>
      for at, mark in report.marks key at {
        <span
          class="mark"
          class.sought={hand.piece?.face == mark.face}
          class.found={mark.is_met}
          class.noted={underlined[at]}
          class.blank={mark.face == blank}
        >
          "{mark.face}"
        </span>
      }
    </div>
  </li>
}

fn describe(report: Report, underlined: [Bool]) -> Text {
  var marks = List<Text>()
  for at, mark in report.marks {
    state = if mark.is_met { " (set)" } else if underlined[at] { " (noted)" } else { "" }
    marks.push("{face_name(mark.face)}{state}")
  }

  named = "Column {report.column + 1} names {marks.join(", ")}"
  if report.strays.is_empty() { return named }
  "{named}. It has a stray {report.strays.map(face_name).join(" and ")}"
}
