import random
import test_tabs { BrowserTab, css, open_tab }
import ./news/story { pick }
import ./player {
  Turn, WorkShown, note, notes_shown, pieces_set, set_count, take_turn, type_in, work_shown,
}
import ./samples { first_story, lob, lob_link, open_over_own_work }

with test_tabs

test "Clear can be undone, and redone" {
  tab = open_tab("/")
  expect tab.is_disabled("Undo") and tab.is_disabled("Redo") and tab.is_disabled("Clear")
  type_in(tab, "lob")
  tab.click("Clear")
  expect set_count(tab) == 0
  tab.click("Undo")
  tab.press("ctrl+z")
  expect set_count(tab) == 2
  tab.click("Redo")
  expect set_count(tab) == 3
}

test "a move that changes nothing isn't a step to undo" {
  tab = open_tab("/")
  tab.click("L in tray 1")
  tab.press("backspace")
  expect tab.is_disabled("Undo")
}

test "Undo, Redo and Clear are saved too" {
  (presses, left) = each((1, 2), (2, 3), (3, 0))
  tab = open_tab("/")
  type_in(tab, "lob")
  for button in ["Undo", "Redo", "Clear"][..presses] { tab.click(button) }
  tab.reload()
  expect set_count(tab) == left
}

test "Undo goes back just 1,000 steps" {
  set_time_limit(10m)
  tab = open_tab("/")
  type_in(tab, "l")
  for _ in 0..550 {
    for key in ["o", "backspace"] { tab.press(key) }
  }

  for _ in 0..1000 { tab.click("Undo") }
  expect tab.is_disabled("Undo") and pieces_set(tab) == ["L in line 1, columns 1–2"]
}

test "another tab's move ends this one's Undo and hint, if it's on the same story" {
  (number, is_same) = each((1, true), (2, false))
  first = open_tab("/")
  type_in(first, "lo")
  first.click("Hint")
  second = open_tab("/?edition=morning&story={number}")
  take_turn(second, :hint)
  expect first.is_disabled("Undo") == is_same and first.is_visible("Set it") != is_same
}

fn press_until_disabled(tab: BrowserTab, button: Str) {
  while tab.is_enabled(button) { tab.click(button) }
}

test "Undo reaches the replaced work after another tab's move, and Redo returns that move" {
  first = open_tab("/")
  type_in(first, "lobstersnubs1a1")
  own = pieces_set(first)
  second = open_tab(lob_link)
  second.click("Carry on")
  type_in(first, "c")
  press_until_disabled(second, "Undo")
  for tab in [first, second] {
    expect own.size == 15 and pieces_set(tab) == own and notes_shown(tab).is_empty()
  }

  expect first.is_disabled("Undo")
  press_until_disabled(second, "Redo")
  for tab in [first, second] {
    expect pieces_set(tab) == lob + ["C in line 3, columns 2–4"]
    expect notes_shown(tab) == ["Note in line 2, column 9: B or S"]
  }
}

test "Undo reaches the replaced work after 1,100 changes" {
  set_time_limit(10m)
  tab = open_tab("/")
  note(tab, 1, 4, "o")
  tab.visit("{first_story}&work=6c13e8a000100000000000000000000000000000000a7ca288")
  expect tab.has_text(css("dialog"), "That would replace your own 1 note.")
  tab.click("Carry on")
  expect set_count(tab) == 8
  tab.click("Clear")
  expect work_shown(tab).is_empty()
  for _ in 0..550 {
    for key in ["l", "backspace"] { tab.press(key) }
  }

  press_until_disabled(tab, "Undo")
  expect set_count(tab) == 0 and notes_shown(tab) == ["Note in line 1, column 4: O"]
}

test "after Carry on, another tab's move ends what could be redone, and is one step" {
  tab = open_tab(lob_link)
  for button in ["Carry on", "Undo"] { tab.click(button) }
  expect tab.is_enabled("Redo")
  other = open_tab(first_story)
  type_in(other, "r")
  expect pieces_set(tab) == ["R in line 1, columns 1–3"] and tab.is_disabled("Redo")
  tab.click("Undo")
  expect work_shown(tab).is_empty() and work_shown(other).is_empty() and tab.is_disabled("Undo")
}

test "after Carry on, the pieces and then the notes that a tab slept through are a step each" {
  other = open_tab("/", browser: "other")
  type_in(other, "r")
  note(other, 3, 9, "m")
  tab = open_tab(lob_link)
  tab.click("Carry on")
  tab.hide()
  for key in ["notes", "drafts"] {
    tab.store(:local, key, other.stored(:local, key), is_heard: false)
  }

  tab.show()
  expect work_shown(tab) == work_shown(other)
  tab.click("Undo")
  expect pieces_set(tab) == ["R in line 1, columns 1–3"]
  expect notes_shown(tab) == ["Note in line 2, column 9: B or S"]
  tab.click("Undo")
  expect set_count(tab) == 3
}

test "whatever two tabs do after Carry on, Undo reaches the replaced work and Redo comes back" {
  set_time_limit(10m)
  var rng = random.new(each(1, 2, 3, 4))
  tab = open_over_own_work()
  replaced = work_shown(tab)
  tab.click("Carry on")
  other = open_tab(first_story)
  for _ in 0..4 {
    for _ in 0..5 {
      turn = pick(Turn.all, edit rng)
      ends_promise = turn is :leaf | :reload
      take_turn(if ends_promise or rng.below(2) == 0 { other } else { tab }, turn)
    }

    var undone = List<WorkShown>()
    while tab.is_enabled("Undo") {
      undone.push(work_shown(tab))
      tab.click("Undo")
    }

    expect work_shown(tab) == replaced and work_shown(other) == replaced
    for work in reverse undone {
      tab.click("Redo")
      expect work_shown(tab) == work and work_shown(other) == work
    }
  }
}

test "once the player has left the story, another tab's move empties Undo again" {
  tab = open_over_own_work()
  tab.click("Carry on")
  for turn in [Turn.leaf, :hint] { take_turn(tab, turn) }
  expect tab.is_enabled("Undo")
  take_turn(open_tab(first_story), :hint)
  expect tab.is_disabled("Undo")
}
