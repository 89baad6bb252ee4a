import test_tabs { css, open_tab }
import ./player { note, notes_shown, pieces_set, set_count, type_in, work_shown }
import ./samples { first_story, lob_link }

with test_tabs

test "Undo goes back just 1,000 steps" {
  set_time_limit(10m)
  tab = open_tab("/")
  type_in(tab, "l")
  for _ in 0..550 {
    for key in ["o", "backspace"] { tab.press(key) }
  }

  for _ in 0..1000 { tab.click("Undo") }
  expect tab.is_disabled("Undo") and pieces_set(tab) == ["L in line 1, columns 1–2"]
}

test "after Carry on, another tab's move ends what could be redone, and is one step" {
  tab = open_tab(lob_link)
  for button in ["Carry on", "Undo"] { tab.click(button) }
  expect tab.is_enabled("Redo")
  other = open_tab(first_story)
  type_in(other, "r")
  expect pieces_set(tab) == ["R in line 1, columns 1–3"] and tab.is_disabled("Redo")
  tab.click("Undo")
  expect work_shown(tab).is_empty() and work_shown(other).is_empty() and tab.is_disabled("Undo")
}

test "after Carry on, the pieces and then the notes that a tab slept through are a step each" {
  other = open_tab("/", browser: "other")
  type_in(other, "r")
  note(other, 3, 9, "m")
  tab = open_tab(lob_link)
  tab.click("Carry on")
  tab.hide()
  for key in ["notes", "drafts"] {
    tab.store(:local, key, other.stored(:local, key), is_heard: false)
  }

  tab.show()
  expect work_shown(tab) == work_shown(other)
  tab.click("Undo")
  expect pieces_set(tab) == ["R in line 1, columns 1–3"]
  expect notes_shown(tab) == ["Note in line 2, column 9: B or S"]
  tab.click("Undo")
  expect set_count(tab) == 3
}
