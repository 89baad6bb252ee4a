// The printing press. It prints whatever is in the frame, right or wrong.
import ./archive { Clipping }
import ./game
import ./hand
import ./news/story { Story, StoryId, write_story }
import ./places
import ./rules/pieces { Line, wording }

// A misprint has the columns of the probes that disagree with it.
pub type Outcome = correct(Story) | misprint(lines: List<Line>, columns: List<Int>)
pub data Printout { id: StoryId, outcome: Outcome }

pub var printout: Printout? = none

pub fn print() {
  lines = game.frame.lines() else return
  hand.let_go()
  if game.is_solved {
    archive.add(Clipping {
      id: game.id,
      headline: game.story.headline.map(line => wording(line)).join(" "),
    })

    @printout = Printout { id: game.id, outcome: :correct(game.story) }
  } else {
    broken = game.tickets.filter(ticket => ticket.verdict() == :broken)
    columns = broken.map(ticket => ticket.column)
    @printout = Printout { id: game.id, outcome: :misprint(lines, columns) }
  }

  places.mark(game.id)
}

pub fn reprint(id: StoryId) {
  @printout = Printout { id, outcome: :correct(write_story(id)) }
}

pub fn put_down() { @printout = none }
