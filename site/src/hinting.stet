// The hint that's showing.
import ./game
import ./hand

// A hint is about the work as it stood when it was asked for, so any change dismisses it.
var asked_at: Int? = none

pub live hint = if @asked_at == game.revision {
  game.work.hint_with_notes(game.puzzle)
} else {
  none
}

pub live piece = @hint?.move()?.id

// The first press explains a change, and the second makes it.
pub fn press() {
  hand.let_go()
  match @hint {
    none => @asked_at = game.revision
    some(:misplaced(move)) => game.lift(move.id)
    some(:wrong_note(at)) => game.rub_out(at)
    some(:forced(step)) => game.set(step.move)
  }
}
