// Carrying a piece by dragging it.
//
// This uses extra/sortable's dragging, and not `Sortable` itself. A sortable list closes up its
// gaps, and here a piece has to stand at a column before its neighbors are known.
import browser
import extra/sortable/dragging
import ./game
import ./hand
import ./measuring { columns_across, frame_box }
import ./rules/frame { PieceId }

pub live drag = dragging.drag<PieceId>(
  on.lift: lift(value),
  on.follow: follow(),
  on.drop: drop(),
  on.cancel: hand.let_go(),
)

// How many columns the piece's middle is to the right of the pointer.
pub var grip = 0.0

pub fn begin(id: PieceId, event: PointerEvent) {
  // The whole piece is a handle, so a finger needn't rest on it first.
  if @drag.begin(id, event.handle, on_handle: true) and event.width > 0.0 {
    @grip = (0.5 - event.x / event.width) * F64(game.frame.piece(id).width)
  }
}

fn lift(id: PieceId) {
  // Without this, letting go over the piece would also click it.
  @drag.capture_in(document.element("div#bench"))
  hand.pick_up(id)
  follow()
}

// A piece only has one line to go to, so the pointer may be anywhere over the frame.
fn follow() {
  chase = frame_box()
  (x, y) = (@drag.pointer.x, @drag.pointer.y)
  is_over = chase.x <= x <= chase.x + chase.width and chase.y <= y <= chase.y + chase.height
  hand.aim(if is_over { columns_across(x) + @grip } else { none })
}

fn drop() {
  id = hand.held else return
  follow()
  if hand.landing is none { hand.put_back(id) } else { hand.set_down() }
}

pub fn abandon() {
  @drag.stop()
  hand.let_go()
}
