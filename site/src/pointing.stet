// Clicks and taps in the frame, with a piece in hand or the pencil on.
//
// A browser moves a tap onto any button that's near it, such as a set piece. Only the press says
// where the finger was, so these go by its point, whichever element the browser chose.
import browser
import page { Rect }
import ./game
import ./hand
import ./pencil
import ./rules/frame { PieceId }

data Press { pixel: Rect, is_mouse: Bool }

pub live is_aiming = hand.held is not none or pencil.is_on
var pressed: Press? = none

// These listeners hear each event before anything on the bench does.
pub fn listen(bench: HTMLElement) {
  bench.on_pointerdown(event => press(event), capture: true)
  bench.on_click(event => click(event), capture: true)
}

fn press(event: browser.PointerEvent) {
  @pressed = none
  if not @is_aiming { return }
  pixel = pixel_of(event)
  chase = page.rect("#chase") else panic("the frame is on the bench")
  if not chase.overlaps(pixel) { return }
  @pressed = Press { pixel, is_mouse: event.pointer_type == "mouse" }

  // Otherwise a finger that trembles beside a piece would drag it.
  target = event.target?.as<browser.Element>() else return
  box = target.get_bounding_client_rect()
  if not pixel.overlaps(Rect { x: box.x, y: box.y, width: box.width, height: box.height }) {
    event.stop_propagation()
  }
}

fn click(event: browser.PointerEvent) {
  start = @pressed.take() else return

  // A key's click has no point.
  if not @is_aiming or event.detail == 0 { return }
  event.stop_propagation()
  event.prevent_default()

  // A mouse may slide along the line before it's let go.
  end = if start.is_mouse { pixel_of(event) } else { start.pixel }
  for row in 0..game.frame.rows.size {
    line = page.rect("#line-{row}") else panic("each line is drawn")
    if line.overlaps(start.pixel) and line.overlaps(end) {
      choose(row, (end.x - line.x) / line.width * F64(game.puzzle.width))
    }
  }
}

// The point is in this line, `across` columns from the left edge.
fn choose(row: Int, across: F64) {
  held = hand.held else {
    pencil.choose(row, across)
    return
  }

  column = across.floor().to_int_clamped(0, game.puzzle.width - 1)
  under = game.frame.rows[row].index_at(column).map(index => PieceId { row, index })
  if held.row == row and under != held {
    hand.aim(across)
    hand.set_down()
  } else if under is some(id) {
    hand.toggle(id)
  }
}

fn pixel_of(event: browser.PointerEvent) -> Rect {
  Rect { x: event.client_x.floor(), y: event.client_y.floor(), width: 1.0, height: 1.0 }
}
