import test_tabs { css, open_tab, role }
import ../player { coach, headline, note, notes_shown, set_at, solve_first_story, type_in }

with test_tabs

const too_many_bs = "Too many lines claim B in column 7."

test "two notes that claim a ticket's one B both clash, until one has a second face" {
  tab = open_tab("/")
  for line in [1, 2] { note(tab, line, 7, "b") }
  expect notes_shown(tab)
    == [1, 2].map(line => "Note in line {line}, column 7: B. It clashes. {too_many_bs}")
  expect coach(tab) == too_many_bs
  expect tab.count(css(".clash")) == 2 and tab.count(css(".probe.broken")) == 0
  expect tab.count(css(".mark.noted")) == 0
  note(tab, 2, 7, "u")
  expect tab.count(css(".clash")) == 0 and coach(tab).starts_with("Drag each tray’s pieces")
  expect tab.texts(css(".mark.noted")) == ["B"]
  expect tab.is_visible(role(:img, "Column 7 names B (noted), O, U"))
}

test "each one-face note underlines one of its face, and crosses nothing off" {
  tab = open_tab("/")
  for line in [1, 3] { note(tab, line, 12, "e") }
  expect tab.texts(css(".mark.noted")) == ["E", "E"] and tab.count(css(".found, .clash")) == 0
  note(tab, 1, 12, "s")
  expect tab.texts(css(".mark.noted")) == ["E"]
  expect tab.is_visible(role(:img, "Column 12 names E (noted), E, S"))
  tab.click("Hint")
  expect coach(tab).starts_with("Line 3’s M must go in columns 8–11.")
}

test "a note underlines a face that isn't crossed off, until a piece covers it" {
  tab = open_tab("/")
  note(tab, 3, 12, "e")
  set_at(tab, 1, 12, "e")
  expect tab.is_visible(role(:img, "Column 12 names E (set), E (noted), S"))
  tab.click("Clear")
  set_at(tab, 3, 12, "e")
  expect tab.is_visible(role(:img, "Column 12 names E (set), E, S"))
}

test "a note shows through a piece that it doesn't allow" {
  tab = open_tab("/")
  note(tab, 1, 7, "o")
  type_in(tab, "lob")
  expect coach(tab) == "Your note in line 1, column 7 doesn't allow the B."
  expect tab.texts(css(".clash")) == ["O"] and tab.count(css(".probe.broken")) == 0
}

test "a wrong note looks like any other, blocks nothing, and is neither shown nor printed at last" {
  tab = open_tab("/")
  note(tab, 2, 7, "b")
  expect notes_shown(tab) == ["Note in line 2, column 7: B"] and tab.count(css(".clash")) == 0
  set_at(tab, 1, 6, "b")
  expect coach(tab) == too_many_bs
  set_at(tab, 1, 1, "lobstersnubs1a1comet1")
  expect coach(tab) == "Every probe agrees. Roll the press!" and notes_shown(tab).is_empty()

  plain = open_tab("/", browser: "friend")
  solve_first_story(plain)
  for printer in [tab, plain] { printer.click("Print") }
  expect headline(tab) == ["LOBSTER", "SNUBS A", "COMET"]
  expect tab.texts(css(".paper")) == plain.texts(css(".paper"))
}

test "the sentence gives the leftmost and then topmost clash, after a held piece or a red ticket" {
  set_time_limit(3m)
  tab = open_tab("/")
  for line in [2, 3] { note(tab, line, 16, "1") }
  expect coach(tab) == "Too many lines claim a space in column 16."
  note(tab, 3, 9, "m")
  set_at(tab, 3, 9, "1")
  expect coach(tab) == "The ticket for column 9 names no space."
  set_at(tab, 3, 8, "m")
  note(tab, 2, 7, "b")
  set_at(tab, 2, 6, "u")
  expect coach(tab) == "Your note in line 2, column 7 doesn't allow the U."
  note(tab, 1, 7, "o")
  set_at(tab, 1, 6, "b")
  expect coach(tab) == "Your note in line 1, column 7 doesn't allow the B."
  tab.click("L in tray 1")
  expect coach(tab) == "Choose a place in line 1 for the L."
}

test "notes don't go on paper, even if the browser prints the bench" {
  tab = open_tab("/")
  type_in(tab, ".o")
  expect tab.is_visible(css(".note")) and tab.is_visible(css(".picker"))
  tab.set_printing(true)
  expect not tab.is_visible(css(".note")) and not tab.is_visible(css(".picker"))
}
