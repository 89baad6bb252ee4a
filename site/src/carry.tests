import test_tabs { BrowserTab, css, open_tab }
import ./player { open_on_phone, point_at_column, set_count }

with test_tabs

fn carry_to(tab: BrowserTab, piece: Str, line: Int, column: F64) {
  tab.hover(piece)
  tab.pointer_down()
  point_at_column(tab, line, column - 0.5)
  point_at_column(tab, line, column)
}

test "a piece is dragged into its line, along it, and out again" {
  tab = open_tab("/")
  carry_to(tab, "O in tray 1", 1, 8.0)
  expect tab.count(css(".carried")) == 1
  tab.pointer_up()
  carry_to(tab, "O in line 1, columns 7–9", 1, 9.0)
  tab.pointer_up()
  expect tab.attribute("O in line 1, columns 8–10", "aria-pressed") == "false"
  tab.drag("O in line 1, columns 8–10", css("h1"))
  expect set_count(tab) == 0 and tab.count(css(".carried")) == 0
}

test "a piece that's dropped on another line lands in its own" {
  tab = open_tab("/")
  carry_to(tab, "O in tray 1", 3, 4.0)
  tab.pointer_up()
  expect tab.is_visible("O in line 1, columns 3–5")
}

test "Escape abandons a drag, and leaves the piece where it was" {
  tab = open_tab("/")
  carry_to(tab, "O in tray 1", 1, 4.0)
  tab.pointer_up()
  carry_to(tab, "O in line 1, columns 3–5", 1, 12.0)
  tab.press("escape")
  tab.pointer_up()
  expect tab.is_visible("O in line 1, columns 3–5") and tab.count(css(".carried")) == 0
}

test "a finger can drag a piece or tap it into place, and a canceled touch sets nothing" {
  tab = open_on_phone("/")
  tab.finger_down("L in tray 1", 10.0, 10.0)
  tab.finger_move(css("#line-0"), 10.0, 10.0)
  tab.cancel_touch()
  expect set_count(tab) == 0 and tab.count(css(".carried")) == 0

  tab.finger_down("L in tray 1", 10.0, 10.0)
  tab.finger_move(css("#line-0"), 10.0, 10.0)
  tab.finger_up()
  expect tab.is_visible("L in line 1, columns 1–2")

  tab.tap("S in tray 1")
  tab.tap(css("#line-0"))
  expect tab.is_visible("S in line 1, columns 8–9")
}

test "a piece that's held by its edge moves just as far as the pointer" {
  tab = open_tab("/")
  carry_to(tab, "M in tray 3", 3, 2.5)
  tab.pointer_up()
  point_at_column(tab, 3, 1.0)
  tab.pointer_down()
  point_at_column(tab, 3, 8.0)
  tab.pointer_up()
  expect tab.is_visible("M in line 3, columns 8–11")
}
