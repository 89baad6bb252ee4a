import test_tabs { css, role }
import ../player { coach, faces_on_offer, open_on_phone, tap_column, type_in }

with test_tabs

test "a tap fills a gap of one column, and knocks out neither neighbor" {
  set_time_limit(120s)
  tab = open_on_phone("/?edition=late&story=7")
  type_in(tab, "4joy4as34frozen4squid")
  tab.press("right")
  type_in(tab, "hugs")
  tab.tap("1-unit space in tray 3")
  tap_column(tab, 3, 13.0, aside: each(-5.0, 0.0, 5.0))
  expect tab.is_visible("1-unit space in line 3, column 13")
  expect tab.is_visible("D in line 3, columns 10–12")
  expect tab.is_visible("H in line 3, columns 14–16")
  expect coach(tab).starts_with("19 pieces to set.")
}

test "a tap beside a set piece leaves it there" {
  set_time_limit(120s)
  tab = open_on_phone("/")
  type_in(tab, "lobstersnubs")
  tab.tap(css("#tray-1 [aria-label^='1-unit']"))
  tap_column(tab, 2, 13.0, aside: -4.0)
  expect tab.is_visible("1-unit space in line 2, column 13")
  expect tab.is_visible("S in line 2, columns 11–12")
}

test "with the pencil on, a tap on a probe beside a set piece chooses that probe" {
  set_time_limit(120s)
  tab = open_on_phone("/?edition=late&story=7")
  type_in(tab, "4")
  tab.tap("Pencil")
  tap_column(tab, 1, 5.0)
  expect tab.is_visible(role(:group, "Faces to note in line 1, column 5"))
  expect faces_on_offer(tab) == ["A", "J"]
}

test "a tap that trembles beside a set piece doesn't drag it" {
  set_time_limit(120s)
  tab = open_on_phone("/")
  type_in(tab, "lobstersnubs")
  tab.tap(css("#tray-1 [aria-label^='1-unit']"))
  x = tab.bounding_box(css("#line-1")).width * 12.0 / 16.0 + 3.0
  tab.finger_down(css("#line-1"), x, 30.0)
  tab.finger_move(css("#line-1"), x, 38.0)
  tab.finger_up()
  expect tab.is_visible("1-unit space in line 2, column 13")
  expect tab.is_visible("S in line 2, columns 11–12")
}
