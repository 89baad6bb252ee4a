import test_tabs { css, open_tab, role }
import ./player { click_column, coach, pieces_set, point_at_column, set_count, type_in }

with test_tabs

test "a click on a piece in another line takes that in hand, and a second lets go of it" {
  tab = open_tab("/")
  type_in(tab, "lob")
  earlier = pieces_set(tab)
  tab.click("M in tray 3")
  click_column(tab, 1, 4.0)
  expect tab.name_of(css("#bench [aria-pressed=true]")) == "O in line 1, columns 3–5"
  expect coach(tab) == "Choose a place in line 1 for the O, or choose its tray to put it back."
  click_column(tab, 1, 5.0)
  expect tab.count(css("#bench [aria-pressed=true]")) == 0 and pieces_set(tab) == earlier
}

test "a mouse may slide along the line before it's let go, but not off it" {
  tab = open_tab("/")
  tab.click("U in tray 2")
  for line in [3, 2] {
    expect set_count(tab) == 0 and tab.attribute("U in tray 2", "aria-pressed") == "true"
    point_at_column(tab, 2, 2.0)
    tab.pointer_down()
    point_at_column(tab, line, 7.0)
    tab.pointer_up()
  }

  expect pieces_set(tab) == ["U in line 2, columns 6–8"]
}

test "Enter on a set piece takes it in hand in place of another, or puts the pencil under it" {
  tab = open_tab("/")
  type_in(tab, "lob")
  earlier = pieces_set(tab)
  tab.click("S in tray 1")
  tab.press_in("O in line 1, columns 3–5", "enter")
  expect tab.name_of(css("#bench [aria-pressed=true]")) == "O in line 1, columns 3–5"
  tab.press(".")
  tab.press_in("O in line 1, columns 3–5", "enter")
  expect tab.is_visible(role(:group, "Faces to note in line 1, column 4"))
  expect pieces_set(tab) == earlier
}
