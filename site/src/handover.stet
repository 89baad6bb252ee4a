// Work that came in a link, which waits for the player's word. Opening a story never changes it.
import widgets/toasts
import ./game
import ./links
import ./rules/play
import ./rules/work { Work }

pub var offered: Work? = none

tested claim if @offered is some(work) { play.belong_together(game.puzzle, work.frame) }

// The shorthand is from a link to the story that's open.
pub fn offer(shorthand: Str) {
  work = links.work_from(game.id, game.puzzle, shorthand) else {
    toasts.show("The work in that link is damaged.", kind: :warning, duration: 10s)
    return
  }

  if work != game.work { @offered = work }
}

pub fn accept() {
  if @offered.take() is some(work) { game.take_up(work) }
}

pub fn decline() { @offered = none }
