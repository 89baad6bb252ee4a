import test_tabs { css, open_tab, role }
import ./player { click_column, coach, point_at_column, set_count, type_in }

with test_tabs

test "a piece is set where its preview showed, and crosses off its letter" {
  tab = open_tab("/")
  tab.click("M in tray 3")
  expect coach(tab) == "Choose a place in line 3 for the M."
  expect tab.texts(css(".mark.sought")) == ["M", "M", "M"]
  point_at_column(tab, 3, 9.5)
  preview = tab.bounding_box(css(".preview"))
  click_column(tab, 3, 9.5)
  expect tab.bounding_box("M in line 3, columns 8–11").x == preview.x
  expect tab.is_visible(role(:img, "Column 9 names B, M (set), S"))
  expect coach(tab) == "20 pieces to set. 0 of 7 probes satisfied."
}

test "pieces, tickets and the ruler's numbers line up" {
  tab = open_tab("/")
  tab.click("1-unit space in tray 2")
  click_column(tab, 2, 16.0)
  boxes = [
    "1-unit space in line 2, column 16",
    role(:img, "Column 16 names A, R, space (set)"),
    css(".ruler span", text: "16"),
  ].map(target => tab.bounding_box(target))
  middles = boxes.map(box => box.x + box.width / 2.0)
  expect middles.all(x => (x - middles[0]).abs() < 1.0)
}

test "a piece that a probe doesn't name is marked, until it's put back" {
  tab = open_tab("/")
  tab.click("L in tray 1")
  click_column(tab, 1, 16.0)
  expect tab.name_of(css(".set.stray")) == "L in line 1, columns 15–16"
  expect coach(tab) == "The ticket for column 16 names no L."
  tab.click("L in line 1, columns 15–16")
  tab.click(css("#tray-0 .tray-number"))
  expect set_count(tab) == 0 and tab.count(css(".probe.broken")) == 0
}

test "a piece can't go in another line, and a second click lets go of it" {
  tab = open_tab("/")
  tab.click("M in tray 3")
  click_column(tab, 1, 5.0)
  tab.click("M in tray 3")
  click_column(tab, 3, 5.0)
  expect set_count(tab) == 0
}

test "a piece that's set on another sends that one back to the tray" {
  tab = open_tab("/")
  tab.click("O in tray 3")
  click_column(tab, 3, 3.0)
  tab.click("C in tray 3")
  click_column(tab, 3, 3.0)
  expect tab.is_visible("C in line 3, columns 2–4") and tab.is_visible("O in tray 3")
}

test "a piece is drawn as wide as its columns, with a nick for each, and strikes out its marks" {
  tab = open_tab("/")
  tab.click("U in tray 2")
  click_column(tab, 2, 7.0)
  (line, metal) = (tab.bounding_box(css("#line-1")), tab.bounding_box(css(".set .metal")))
  expect (metal.width - line.width * 3.0 / 16.0).abs() < 1.0 and metal.y == line.y
  expect tab.count(css(".set .metal > rect")) == 3
  expect tab.texts(css(".mark.found")) == ["U", "U"]
}

test "only the stray is marked, and not its twin or the probe's other pieces" {
  tab = open_tab("/")
  type_in(tab, "lobsterss")
  expect tab.count(css(".set.stray")) == 1
  expect tab.name_of(css(".set.stray")) == "S in line 2, columns 3–4"
  expect tab.name_of(css(".probe.broken .ticket"))
    == "Column 4 names C, N, O (set). It has a stray S"
}

test "when a probe has a letter once too often, both are marked, since either could be wrong" {
  tab = open_tab("/")
  type_in(tab, "lobstersnubs1a1o")
  expect coach(tab) == "The ticket for column 4 names no other O."
  expect tab.count(css(".set.stray")) == 2
}
