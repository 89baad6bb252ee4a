// The printing press. It prints whatever is in the frame, right or wrong.
import ./game
import ./hand
import ./rules/pieces { Line }

pub var printout: List<Line>? = none

pub fn print() {
  hand.let_go()
  @printout = game.frame.lines()
}

pub fn put_down() { @printout = none }
