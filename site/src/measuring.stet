// Where the frame is in the window, and which columns a pointer is over.
import page { Rect }
import ./game

pub fn frame_box() -> Rect { page.rect("#chase") else panic("the frame is on the bench") }

pub fn line_box(row: Int) -> Rect { page.rect("#line-{row}") else panic("each line is drawn") }

// How many columns a point is from the lines' left edge, given its pixels from the window's.
pub fn columns_across(x: F64) -> F64 {
  line = line_box(0)
  (x - line.x) / line.width * F64(game.puzzle.width)
}

// The column that such a point is in, or else the nearest.
pub fn column_at(across: F64) -> Int { across.floor().to_int_clamped(0, game.puzzle.width - 1) }
