import random
import test_tabs { BrowserTab, css, open_tab }
import ./news/story { pick }
import ./player { choose_edition, headline, note, notes_shown, pieces_set, set_count, type_in }

with test_tabs

fn has_pencil_on(tab: BrowserTab) -> Bool { tab.attribute("Pencil", "aria-pressed") == "true" }

test "a face that the line or the ticket lacks is refused" {
  (symbol, refusal) = each(
    ("u", "Line 1 has no U."),
    ("l", "The ticket for column 7 names no L."),
    ("2", "Line 1 has no space."),
  )
  tab = open_tab("/")
  note(tab, 1, 7, symbol)
  expect tab.is_visible(refusal) and notes_shown(tab).is_empty()
  expect tab.is_disabled("Undo") and set_count(tab) == 0
}

test "any of 1 to 4 adds or removes a space, and sets no piece" {
  tab = open_tab("/")
  note(tab, 2, 16, "3")
  expect notes_shown(tab) == ["Note in line 2, column 16: space"]
  note(tab, 2, 16, "1")
  expect notes_shown(tab).is_empty() and set_count(tab) == 0
}

test "the arrows go from crossing to crossing, and stop at the edges" {
  tab = open_tab("/")
  tab.click("Pencil")
  for key in ["left", "up", "o", "right", "o", "b", "down", "down", "down"] { tab.press(key) }
  for _ in 0..9 { tab.press("right") }
  type_in(tab, "4")
  expect notes_shown(tab) == [
    "Note in line 1, column 4: O",
    "Note in line 1, column 7: B or O",
    "Note in line 3, column 16: space",
  ]
  expect tab.texts(css("#line-0 .face")) == ["O", "B", "O"]
}

test "Backspace or Delete rubs out the chosen note, and lifts no piece" {
  tab = open_tab("/")
  type_in(tab, "lo")
  note(tab, 2, 7, "u")

  // The pencil starts at the crossing that's nearest to the cursor.
  type_in(tab, ".bo")
  expect notes_shown(tab).size == 2
  key = each("backspace", "delete")
  for _ in 0..2 { tab.press(key) }
  expect notes_shown(tab) == ["Note in line 2, column 7: U"] and set_count(tab) == 2
  tab.click("Undo")
  expect notes_shown(tab)[0] == "Note in line 1, column 7: B or O"
}

test "the pencil goes off by its button, its key, Escape, a tray's piece or another story" {
  tab = open_tab("/")
  tab.click("Pencil")
  expect has_pencil_on(tab)
  match each("button", "key", "escape", "choose", "drag", "leaf", "edition") {
    "button" => tab.click("Pencil")
    "key" => tab.press(".")
    "escape" => tab.press("escape")
    "choose" => tab.click("L in tray 1")
    "drag" => tab.drag("L in tray 1", css("#line-0"))
    "leaf" => tab.click("Later story")
    else => choose_edition(tab, "Evening")
  }

  expect not has_pencil_on(tab) and tab.count(css(".chosen")) == 0
}

test "the pencil takes the place of a held piece, and gives the cursor back where it was" {
  tab = open_tab("/")
  type_in(tab, "l")
  tab.click("O in tray 1")
  for key in [".", "right", "down", ".", "o"] { tab.press(key) }
  expect pieces_set(tab) == ["L in line 1, columns 1–2", "O in line 1, columns 3–5"]
}

test "a piece hides a note, and Clear takes the pieces before the notes" {
  tab = open_tab("/")
  noted: List<Text> = ["Note in line 3, column 9: M"]
  note(tab, 3, 9, "m")
  for button in ["Hint", "Set it"] { tab.click(button) }
  expect pieces_set(tab) == ["M in line 3, columns 8–11"] and notes_shown(tab).is_empty()
  tab.click("Clear")
  expect set_count(tab) == 0 and notes_shown(tab) == noted
  tab.click("Clear")
  expect notes_shown(tab).is_empty() and tab.is_disabled("Clear")
  tab.click("Undo")
  expect set_count(tab) == 0 and notes_shown(tab) == noted
  tab.click("Undo")
  expect set_count(tab) == 1 and notes_shown(tab).is_empty()
  for _ in 0..2 { tab.click("Undo") }
  expect tab.is_disabled("Undo") and tab.is_disabled("Clear")
  tab.click("Redo")
  expect set_count(tab) == 0 and notes_shown(tab) == noted
}

// What's set, each ticket's color, and whether it's solved.
fn standing(tab: BrowserTab) -> (List<Text>, List<Text?>, Int) {
  colors = List.filled_by(7, at => tab.attribute(css(".probe:nth-child({at + 1})"), "class"))
  (pieces_set(tab), colors, tab.count(css(".solved")))
}

test "no writing moves a piece, or changes a ticket's color, the verdict or what prints" {
  set_time_limit(3m)
  (symbols, printed) = each(
    ("lobstern", ""),
    ("bolstersnubs1a1comet1", "BOLSTER SNUBS A COMET"),
    ("lobstersnubs1a1comet1", "LOBSTER SNUBS A COMET"),
  )
  tab = open_tab("/")
  type_in(tab, "{symbols}.")
  earlier = standing(tab)
  var rng = random.new(1)
  keys = "left left right up down backspace delete b e m o s t u 1".split(' ').list()
  for _ in 0..150 { tab.press(pick(keys, edit rng)) }
  expect standing(tab) == earlier and (tab.stored(:local, "notes") else "").contains("faces")
  if tab.is_enabled("Print") { tab.click("Print") }
  expect headline(tab).join(" ") == printed
}

test "holding the pencil's key down turns it on just once" {
  tab = open_tab("/")
  tab.key_down(".")
  tab.key_repeat(".")
  expect has_pencil_on(tab)
}
