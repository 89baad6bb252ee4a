import test_tabs { css, open_tab }
import ./player { coach, note, notes_shown, pieces_set, set_at, set_count, type_in }

with test_tabs

test "a hint explains its move, and then makes just that move" {
  tab = open_tab("/")
  tab.click("Hint")

  // The probes in columns 4, 7, 12 and 16 name no M, and leave just one gap that's four wide.
  expect coach(tab).starts_with("Line 3’s M must go in columns 8–11. Anywhere else")
  expect tab.name_of(css(".hinted")) == "M in tray 3" and set_count(tab) == 0
  outline = tab.bounding_box(css(".outline"))
  tab.click("Set it")
  expect tab.bounding_box("M in line 3, columns 8–11") == outline
  tab.click("Undo")
  expect tab.count(css(".hinted")) == 0
}

test "hints clear up a mistake, and then lead all the way to the answer" {
  set_time_limit(120s)
  tab = open_tab("/")
  type_in(tab, "b")
  tab.click("Hint")
  expect coach(tab) == "Line 1’s B doesn’t belong in columns 1–2."
  tab.click("Lift it")
  for _ in 0..21 {
    tab.click("Hint")
    tab.click("Set it")
  }

  expect coach(tab) == "Every probe agrees. Roll the press!" and tab.is_disabled("Hint")
}

test "hints don't run out after a right piece is set ahead of its turn" {
  set_time_limit(120s)
  tab = open_tab("/?edition=late&story=619")
  for _ in 0..6 { tab.press("right") }
  type_in(tab, "n")
  for _ in 0..48 {
    tab.click("Hint")
    tab.click("Set it")
  }

  expect coach(tab) == "Every probe agrees. Roll the press!"
}

test "a hint lifts just the wrong piece, and Undo doesn't bring the hint back" {
  tab = open_tab("/")
  type_in(tab, "lot")
  tab.click("Hint")
  expect tab.name_of(css(".hinted")) == "T in line 1, columns 6–7"
  tab.click("Lift it")
  expect set_count(tab) == 2 and tab.is_visible("T in tray 1")
  tab.click("Undo")
  expect set_count(tab) == 3 and tab.count(css(".hinted")) == 0
}

test "a wrong note is pointed out after a wrong piece, and rubbed out as one step" {
  tab = open_tab("/")
  note(tab, 1, 7, "o")
  type_in(tab, "lob")
  lob = pieces_set(tab)
  set_at(tab, 2, 1, "b")
  tab.click("Hint")
  expect coach(tab) == "Line 2’s B doesn’t belong in columns 1–2."
  for button in ["Lift it", "Hint"] { tab.click(button) }
  expect coach(tab) == "Your note in line 1, column 7 is wrong."
  expect tab.texts(css(".hinted")) == ["O"]
  tab.click("Rub it out")
  expect notes_shown(tab).is_empty() and pieces_set(tab) == lob and lob.size == 3
  tab.click("Undo")
  expect tab.texts(css(".note")) == ["O"] and tab.count(css(".hinted")) == 0
}

test "wrong notes come leftmost and then topmost, and right ones leave the hint as it was" {
  tab = open_tab("/")
  for (line, column, faces) in [(1, 12, "s"), (3, 4, "o"), (1, 4, "o"), (2, 9, "s"), (1, 9, "b")] {
    note(tab, line, column, faces)
  }

  for place in ["3, column 4", "1, column 9", "2, column 9", "1, column 12"] {
    tab.click("Hint")
    expect coach(tab) == "Your note in line {place} is wrong."
    tab.click("Rub it out")
  }

  tab.click("Hint")
  expect coach(tab).starts_with("Line 3’s M must go in columns 8–11.")
  expect notes_shown(tab) == ["Note in line 1, column 4: O"]
}

test "mending a note dismisses the hint about it" {
  tab = open_tab("/")
  note(tab, 1, 7, "o")
  tab.click("Hint")
  note(tab, 1, 7, "b")
  expect tab.count(css(".hinted")) == 0 and tab.is_visible("Hint")
}
