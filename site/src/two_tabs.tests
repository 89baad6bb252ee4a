// How two tabs share their work. undo.tests has what that does to Undo.
import test_tabs { open_tab }
import ./player { Turn, note, notes_shown, pieces_set, set_count, take_turn, type_in }
import ./samples { drafts_with_one_l }

with test_tabs

test "two tabs on different stories keep each other's work" {
  first = open_tab("/")
  second = open_tab("/?edition=morning&story=2")
  type_in(first, "lo")
  type_in(second, "3ne")
  type_in(first, "bs")
  first.reload()
  second.reload()
  expect set_count(first) == 4 and set_count(second) == 3
  expect second.is_visible("E in line 1, columns 7–8")
}

test "a move in an older tab keeps the work that another did on the same story" {
  older = open_tab("/")
  newer = open_tab("/")
  type_in(newer, "lobstersnubs1a")
  for key in ["down", "down", "1"] { older.press(key) }
  newer.reload()
  expect set_count(newer) == 15
}

test "two tabs on one story show the same pieces and notes, whatever is done in each" {
  set_time_limit(5m)
  tabs = [open_tab("/"), open_tab("/")]
  for turn in [Turn.hint, :hint, :hint, :undo] { take_turn(tabs[0], turn) }

  for tab in tabs {
    take_turn(tab, Turn.all[each(0..Turn.all.size)])
    expect pieces_set(tabs[0]) == pieces_set(tabs[1])
    expect notes_shown(tabs[0]) == notes_shown(tabs[1])
  }
}

test "a tab that slept through another's moves catches up when it's shown" {
  tab = open_tab("/")
  tab.hide()
  tab.store(:local, "drafts", drafts_with_one_l, is_heard: false)
  tab.show()
  expect pieces_set(tab) == ["L in line 1, columns 1–2"]
}

test "a tab that slept reads the saved notes, but for faces that aren't offered" {
  tab = open_tab("/")
  tab.hide()
  notes = [
    `{"at":{"row":0,"column":6},"faces":["O","Z","B","O"]}`,
    `{"at":{"row":0,"column":0},"faces":["L"]}`,
    `{"at":{"row":9,"column":6},"faces":["B"]}`,
    `{"at":{"row":1,"column":6},"faces":[]}`,
  ].join(",")
  text = `[{"id":{"edition":"morning","number":1},"notes":[` + notes + `]}]`
  tab.store(:local, "notes", text, is_heard: false)
  tab.show()
  expect notes_shown(tab) == ["Note in line 1, column 7: B or O"]
}

// Saving finds the other tab's work between the pieces' slot and the notes'.
test "a note keeps itself, and work on another story that this tab hasn't heard of" {
  tab = open_tab("/")
  other = open_tab("/?edition=morning&story=2", browser: "other")
  type_in(other, "2.")
  for key in ["down", "p"] { other.press(key) }
  for key in ["drafts", "notes"] {
    tab.store(:local, key, other.stored(:local, key), is_heard: false)
  }

  note(tab, 1, 7, "b")
  expect notes_shown(tab) == ["Note in line 1, column 7: B"] and tab.is_enabled("Undo")
  tab.click("Later story")
  expect set_count(tab) == 1 and notes_shown(tab) == notes_shown(other)
  expect notes_shown(tab).size == 1
}
