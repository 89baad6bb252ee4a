import test_tabs { css, open_tab, role }
import ../player {
  click_column, faces_on_offer, notes_shown, pieces_set, point_at_column, set_count, type_in,
}

with test_tabs

test "a click chooses the nearest crossing, and offers what its ticket and its line both have" {
  tab = open_tab("/")
  tab.click("Pencil")
  click_column(tab, 1, 6.0)
  expect faces_on_offer(tab) == ["B", "O"]
  click_column(tab, 2, 13.0)
  expect faces_on_offer(tab) == ["S"]
  click_column(tab, 2, 16.0)
  expect faces_on_offer(tab) == ["A", "space"] and tab.is_disabled("Undo")
  tab.press("escape")
  expect faces_on_offer(tab).is_empty()
}

test "each tick is one step, and the ticks follow the keys, Undo and the crossing" {
  tab = open_tab("/")
  tab.click("Pencil")
  click_column(tab, 1, 7.0)
  for face in ["O", "B"] { tab.click(role(:checkbox, face)) }
  expect notes_shown(tab) == ["Note in line 1, column 7: B or O"]
  tab.click(role(:checkbox, "O"))
  expect notes_shown(tab) == ["Note in line 1, column 7: B"]
  tab.press("ctrl+z")
  tab.press("b")
  expect tab.is_checked(role(:checkbox, "O")) and not tab.is_checked(role(:checkbox, "B"))
  tab.press("left")
  expect not tab.is_checked(role(:checkbox, "O"))
}

test "a screen reader is told where the pencil is, and what's noted there" {
  tab = open_tab("/")
  for key in [".", "right"] { tab.press(key) }
  expect tab.texts(css(".pencil-status")) == ["Pencil in line 1, column 7: no note"]
  type_in(tab, "ob")
  expect tab.texts(css(".pencil-status")) == ["Pencil in line 1, column 7: B or O"]
}

test "with the pencil on, a set piece is written under, and never picked up or dragged" {
  tab = open_tab("/")
  type_in(tab, "lob.")
  before = pieces_set(tab)
  point_at_column(tab, 1, 4.0)
  tab.pointer_down()
  for column in [8.0, 12.0] { point_at_column(tab, 1, column) }
  tab.pointer_up()
  expect pieces_set(tab) == before

  click_column(tab, 1, 4.0)
  tab.press("o")
  tab.press_in("B in line 1, columns 6–7", "enter")
  tab.click(role(:checkbox, "B"))
  expect pieces_set(tab) == before and notes_shown(tab).is_empty()
  tab.click("Clear")
  expect set_count(tab) == 0
  expect notes_shown(tab) == ["Note in line 1, column 4: O", "Note in line 1, column 7: B"]
}
