// What a click or a tap in the frame does.
//
// The player is aiming while a piece is in hand or the pencil is on. A pointer's click then goes by
// its point, to `click_point`. Any other click goes by its element, to `click_piece` or
// `click_line`.
import browser
import page { Rect }
import ./cursor
import ./game
import ./hand
import ./measuring { column_at, columns_across, frame_box, line_box }
import ./pencil
import ./rules/frame { Move, PieceId }

data Press { pixel: Rect, is_mouse: Bool }

live is_aiming = hand.held is not none or pencil.is_on
var aimed_press: Press? = none

// The pencil can be on here, since a key or a screen reader clicks with no point.
pub fn click_piece(move: Move, event: PointerEvent) {
  event.stop_propagation()
  if pencil.is_on {
    pencil.choose(move.id.row, F64(move.start) + F64(game.frame.piece(move.id).width) / 2.0)
  } else {
    hand.toggle(move.id)
  }
}

// The click was in this line, and not on a piece.
pub fn click_line(row: Int, event: PointerEvent) {
  if not @is_aiming {
    cursor.move_to(row, column_at(columns_across(event.client_x)))
  }
}

// The point is in this line, `across` columns from the left edge.
fn click_point(row: Int, across: F64) {
  held = hand.held else {
    pencil.choose(row, across)
    return
  }

  under = game.frame.rows[row].index_at(column_at(across)).map(index => PieceId { row, index })
  if held.row == row and under != held {
    hand.aim(across)
    hand.set_down()
  } else if under is some(id) {
    hand.toggle(id)
  }
}

// A browser moves a tap onto any button that's near it, such as a set piece, and only the press
// says where the finger was. So these listeners hear each event before anything on the bench does.
pub fn intercept_while_aiming(bench: HTMLElement) {
  bench.on_pointerdown(event => {
    @aimed_press = none
    if @is_aiming { begin_aimed_click(event) }
  }, capture: true)

  bench.on_click(event => {
    start = @aimed_press.take() else return

    // A key's click has no point.
    if @is_aiming and event.detail != 0 { finish_aimed_click(start, event) }
  }, capture: true)
}

fn begin_aimed_click(event: browser.PointerEvent) {
  pixel = pixel_of(event)
  if not frame_box().overlaps(pixel) { return }
  @aimed_press = Press { pixel, is_mouse: event.pointer_type == "mouse" }

  // Otherwise a finger that trembles beside a piece would drag it.
  target = event.target?.as<browser.Element>() else return
  box = target.get_bounding_client_rect()
  if not pixel.overlaps(Rect { x: box.x, y: box.y, width: box.width, height: box.height }) {
    event.stop_propagation()
  }
}

fn finish_aimed_click(start: Press, event: browser.PointerEvent) {
  event.stop_propagation()
  event.prevent_default()

  // A mouse may slide along the line before it's let go.
  end = if start.is_mouse { pixel_of(event) } else { start.pixel }
  for row in 0..game.frame.rows.size {
    line = line_box(row)
    if line.overlaps(start.pixel) and line.overlaps(end) { click_point(row, columns_across(end.x)) }
  }
}

fn pixel_of(event: browser.PointerEvent) -> Rect {
  Rect { x: event.client_x.floor(), y: event.client_y.floor(), width: 1.0, height: 1.0 }
}
