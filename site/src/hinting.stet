// The hint that's showing.
import ./game
import ./hand
import ./rules/play

// A hint is about the frame as it stood when it was asked for, so any change dismisses it.
var asked_at: Int? = none

pub live hint = if @asked_at == game.revision { play.hint(game.puzzle, game.frame) } else { none }

pub live piece = @hint.map(shown => shown.move().id)

// The first press explains a move, and the second makes it.
pub fn press() {
  hand.let_go()
  match @hint {
    none => @asked_at = game.revision
    some(:misplaced(move)) => game.lift(move.id)
    some(:forced(step)) => game.set(step.move)
  }
}
