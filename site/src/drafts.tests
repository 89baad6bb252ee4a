import test_tabs { BrowserTab, css, open_blank_tab, open_tab, wait }
import ./archive { Clipping }
import ./news/story { StoryNumber }
import ./player {
  Turn, coach, note, notes_shown, pieces_set, set_count, solve_first_story, symbols_for, take_turn,
  type_in,
}
import ./rules/frame { PieceId }
import ./samples { drafts_with_one_l }

fn morning(number: StoryNumber) -> StoryId { StoryId { edition: :morning, number } }

const one_move: List<Move> = [Move { id: PieceId { row: 0, index: 0 }, start: 0 }]

// The numbers of the drafts that are left, after a move in each of these stories in turn.
fn left_after(trail: [StoryId], printed: Set<StoryId>) -> List<Int> {
  var drafts = List<PieceDraft>()
  for at, id in trail {
    file(edit drafts, PieceDraft { id, moves: one_move }, printed, trail[..at + 1])
  }

  drafts.map(draft => Int(draft.id.number))
}

test "each edition keeps its 50 latest printed drafts" {
  trail = [StoryId { edition: :late, number: 7 }] + List.filled_by(60, at => morning(at + 1))
  expect left_after(trail, Set.of(trail)) == [7] + List.filled_by(50, at => 11 + at)
}

test "unprinted drafts are all kept, and take none of the printed ones' room" {
  printed = Set.of(List.filled_by(100, at => morning(2 * at + 2)))
  expect left_after(List.filled_by(200, at => morning(at + 1)), printed)
    == List.filled_by(50, at => 2 * at + 1) + List.filled_by(100, at => 101 + at)
}

test "two tabs on different stories keep each other's work" with test_tabs {
  first = open_tab("/")
  second = open_tab("/?edition=morning&story=2")
  type_in(first, "lo")
  type_in(second, "3ne")
  type_in(first, "bs")
  first.reload()
  second.reload()
  expect set_count(first) == 4 and set_count(second) == 3
  expect second.is_visible("E in line 1, columns 7–8")
}

test "saved moves that don't fit are left out" with test_tabs {
  tab = open_tab("/")
  moves = [(9, 0, 0), (0, 99, 0), (0, 0, 15), (0, 0, -1), (0, 2, 0)].map(
    ((row, index, start)) => Move { id: PieceId { row, index }, start }
  )
  drafts: List<PieceDraft> = [PieceDraft { id: StoryId { edition: :morning, number: 1 }, moves }]
  tab.store(:local, "drafts", json.encode(drafts))
  tab.reload()
  expect set_count(tab) == 1 and tab.is_visible("L in line 1, columns 1–2")
}

test "pieces that can't be read are set aside without a word, and the notes stay" with test_tabs {
  earlier = open_tab("/")
  type_in(earlier, "lob")
  note(earlier, 2, 8, "u")
  earlier.close()
  tab = open_blank_tab()
  text = tab.stored(:local, "drafts") else panic("the pieces weren't saved")
  tab.store(:local, "drafts", text[..text.size - 3])
  tab.visit("/?edition=morning&story=1")
  wait(1s)
  expect set_count(tab) == 0 and notes_shown(tab) == ["Note in line 2, column 8: U"]
  expect tab.texts(css("[role=alert], .toast")).all(shown => shown.is_empty())
}

test "the game can be played when nothing can be saved" with test_tabs {
  tab = open_blank_tab()
  tab.set_storage_full(true)
  tab.visit("/")
  solve_first_story(tab)
  expect coach(tab) == "Every probe agrees. Roll the press!"
}

test "a draft that the first release saved still has its pieces in place" with test_tabs {
  tab = open_blank_tab()
  moves = `[{"id":{"row":2,"index":1},"start":4},{"id":{"row":1,"index":7},"start":0}]`
  tab.store(:local, "drafts", `[{"id":{"edition":"evening","number":1},"moves":` + moves + `}]`)
  tab.visit("/")
  expect set_count(tab) == 2 and tab.is_visible("E in line 3, columns 5–6")
  expect tab.is_visible("4-unit space in line 2, columns 1–4")
}

test "Undo, Redo and Clear are saved too" with test_tabs {
  (presses, left) = each((1, 2), (2, 3), (3, 0))
  tab = open_tab("/")
  type_in(tab, "lob")
  for button in ["Undo", "Redo", "Clear"][..presses] { tab.click(button) }
  tab.reload()
  expect set_count(tab) == left
}

test "a move in an older tab keeps the work that another did on the same story" with test_tabs {
  older = open_tab("/")
  newer = open_tab("/")
  type_in(newer, "lobstersnubs1a")
  for key in ["down", "down", "1"] { older.press(key) }
  newer.reload()
  expect set_count(newer) == 15
}

test "two tabs on one story show the same pieces and notes, whatever is done in each"
    with test_tabs {
  set_time_limit(5m)
  tabs = [open_tab("/"), open_tab("/")]
  for turn in [Turn.hint, :hint, :hint, :undo] { take_turn(tabs[0], turn) }

  for tab in tabs {
    take_turn(tab, Turn.all[each(0..Turn.all.size)])
    expect pieces_set(tabs[0]) == pieces_set(tabs[1])
    expect notes_shown(tabs[0]) == notes_shown(tabs[1])
  }
}

test "another tab's move ends this one's Undo and hint, if it's on the same story" with test_tabs {
  (number, is_same) = each((1, true), (2, false))
  first = open_tab("/")
  type_in(first, "lo")
  first.click("Hint")
  second = open_tab("/?edition=morning&story={number}")
  take_turn(second, :hint)
  expect first.is_disabled("Undo") == is_same and first.is_visible("Set it") != is_same
}

test "a tab that slept through another's moves catches up when it's shown" with test_tabs {
  tab = open_tab("/")
  tab.hide()
  tab.store(:local, "drafts", drafts_with_one_l, is_heard: false)
  tab.show()
  expect pieces_set(tab) == ["L in line 1, columns 1–2"]
}

test "work that couldn't be saved stays on the bench, whatever storage says" with test_tabs {
  tab = open_tab("/")
  type_in(tab, "l")
  tab.set_storage_full(true)
  type_in(tab, "ob")
  tab.hide()
  tab.show()
  expect set_count(tab) == 3
  tab.set_storage_full(false)
  type_in(open_tab("/?edition=morning&story=2"), "3")
  expect set_count(tab) == 3
}

// Adds 50 printed drafts to what's saved, as another tab would.
fn print_50_elsewhere(tab: BrowserTab, from: StoryNumber) {
  ids = List.filled_by(50, at => morning(from + at))
  earlier = json.decode<List<PieceDraft>>(tab.stored(:local, "drafts") else "[]")
  tab.store(
    :local,
    "drafts",
    json.encode(earlier + ids.map(id => PieceDraft { id, moves: one_move })),
  )
  tab.store(:local, "clippings", json.encode(ids.map(id => Clipping { id, headline: "OLD NEWS" })))
  trail = json.decode<List<StoryId>>(tab.stored(:local, "places") else "[]")
  tab.store(:local, "places", json.encode(trail + ids))
}

test "looking at new stories, or working on one, costs none of 50 printed drafts" with test_tabs {
  tab = open_tab("/?edition=morning&story=51")
  print_50_elsewhere(tab, 1)
  for button in ["Later story", "Later story", "Hint", "Set it"] { tab.click(button) }
  tab.visit("/?edition=morning&story=1")
  expect set_count(tab) == 1
}

test "printing or opening a story saves it from being the printed draft that goes" with test_tabs {
  tab = open_tab("/")
  solve_first_story(tab)
  print_50_elsewhere(tab, 2)
  for button in ["Print", "Next story"] { tab.click(button) }
  tab.visit("/?edition=morning&story=99")
  take_turn(tab, :hint)
  for (number, pieces) in [(1, 21), (2, 1), (3, 0), (4, 1)] {
    tab.visit("/?edition=morning&story={number}")
    expect set_count(tab) == pieces
  }

  tab.click("Back issues")
  expect tab.count(css(".clipping")) == 51
}

test "work that's put aside outlasts 51 printed stories" with test_tabs {
  set_time_limit(10m)
  tab = open_tab("/")
  type_in(tab, "lob")
  tab.click("Later story")
  for number in 2..=52 {
    type_in(tab, symbols_for(morning(number)))
    for button in ["Print", "Next story"] { tab.click(button) }
  }

  tab.reload()
  tab.click("Back issues")
  expect tab.count(css(".clipping")) == 51
  tab.visit("/?edition=morning&story=1")
  expect pieces_set(tab)
    == ["L in line 1, columns 1–2", "O in line 1, columns 3–5", "B in line 1, columns 6–7"]
  tab.click("Later story")
  for _ in 3..=52 {
    tab.click("Later story")
    expect coach(tab) == "Every probe agrees. Roll the press!"
  }
}

test "a misprint and 59 stories that were only begun are all kept" with test_tabs {
  set_time_limit(5m)
  tab = open_tab("/")
  type_in(tab, "bolstersnubs1a1comet1")
  for button in ["Print", "Put it down"] { tab.click(button) }
  for number in 2..=60 {
    tab.click("Later story")
    type_in(tab, symbols_for(morning(number)).first_bytes(1))
  }

  tab.reload()
  for number in reverse 2..=60 {
    expect set_count(tab) == 1 and tab.address() == "/?edition=morning&story={number}"
    tab.click("Earlier story")
  }

  expect set_count(tab) == 21
}

test "notes alone are shared between tabs, and outlast 51 printed stories" with test_tabs {
  set_time_limit(10m)
  first = open_tab("/")
  note(first, 1, 7, "bo")
  second = open_tab("/")
  expect notes_shown(second) == ["Note in line 1, column 7: B or O"] and first.is_enabled("Undo")
  note(second, 3, 9, "m")
  both: List<Text> = ["Note in line 1, column 7: B or O", "Note in line 3, column 9: M"]
  expect notes_shown(first) == both and first.is_disabled("Undo")
  expect notes_shown(open_tab(first.address(), browser: "friend")).is_empty()
  second.close()

  first.click("Later story")
  expect notes_shown(first).is_empty()
  for number in 2..=52 {
    type_in(first, symbols_for(morning(number)))
    for button in ["Print", "Next story"] { first.click(button) }
  }

  first.visit("/?edition=morning&story=1")
  first.click("Pencil")
  first.reload()
  expect notes_shown(first) == both and first.attribute("Pencil", "aria-pressed") == "false"
}

test "a printed story's notes go when its pieces do, and not before" with test_tabs {
  (is_touched, pieces, notes) = each((true, 1, 1), (false, 0, 0))
  tab = open_tab("/")
  type_in(tab, "l.o.")
  tab.click("Later story")
  print_50_elsewhere(tab, 2)
  printed = List.filled_by(51, at => morning(at + 1))
  tab.store(:local, "clippings", json.encode(printed.map(id => Clipping { id, headline: "NEWS" })))
  tab.store(:local, "places", json.encode(printed))
  if is_touched { tab.visit("/?edition=morning&story=1") }
  tab.visit("/?edition=morning&story=99")
  take_turn(tab, :hint)
  tab.visit("/?edition=morning&story=1")
  expect set_count(tab) == pieces and notes_shown(tab).size == notes
}

test "a move in a tab that's running an earlier release keeps the notes" with test_tabs {
  tab = open_tab("/")
  note(tab, 1, 7, "b")
  tab.store(:local, "drafts", json.encode([PieceDraft { id: morning(2), moves: one_move }][..]))
  tab.reload()
  expect notes_shown(tab) == ["Note in line 1, column 7: B"]
}

test "a tab that slept reads the saved notes, but for faces that aren't offered" with test_tabs {
  tab = open_tab("/")
  tab.hide()
  notes = [
    `{"at":{"row":0,"column":6},"faces":["O","Z","B","O"]}`,
    `{"at":{"row":0,"column":0},"faces":["L"]}`,
    `{"at":{"row":9,"column":6},"faces":["B"]}`,
    `{"at":{"row":1,"column":6},"faces":[]}`,
  ].join(",")
  text = `[{"id":{"edition":"morning","number":1},"notes":[` + notes + `]}]`
  tab.store(:local, "notes", text, is_heard: false)
  tab.show()
  expect notes_shown(tab) == ["Note in line 1, column 7: B or O"]
}

test "notes that couldn't be saved stay on the bench, and are saved with the next" with test_tabs {
  tab = open_tab("/")
  tab.set_storage_full(true)
  note(tab, 1, 7, "b")
  for button in ["Later story", "Earlier story"] { tab.click(button) }
  tab.set_storage_full(false)
  type_in(tab, "l")
  tab.reload()
  expect notes_shown(tab) == ["Note in line 1, column 7: B"]
}

// Saving finds the other tab's work between the pieces' slot and the notes'.
test "a note keeps itself, and work on another story that this tab hasn't heard of" with test_tabs {
  tab = open_tab("/")
  other = open_tab("/?edition=morning&story=2", browser: "other")
  type_in(other, "2.")
  for key in ["down", "p"] { other.press(key) }
  for key in ["drafts", "notes"] {
    tab.store(:local, key, other.stored(:local, key), is_heard: false)
  }

  note(tab, 1, 7, "b")
  expect notes_shown(tab) == ["Note in line 1, column 7: B"] and tab.is_enabled("Undo")
  tab.click("Later story")
  expect set_count(tab) == 1 and notes_shown(tab) == notes_shown(other)
  expect notes_shown(tab).size == 1
}

const not_saved = "Your changes couldn't be saved on this device."

test "once another tab has made room, the next change saves all that's showing" with test_tabs {
  set_time_limit(5m)
  other = open_tab("/?edition=late&story=7")
  type_in(other, "4joy4as34frozen4squid1hugsthe1alps1on4a4dare2")
  for button in ["Print", "Put it down"] { other.click(button) }
  tab = open_tab("/?edition=morning&story=1")
  type_in(tab, "lob")
  tab.set_storage_full(true)
  type_in(tab, "s")
  expect tab.is_visible(not_saved)
  tab.click("Dismiss")
  tab.set_storage_full(false)
  other.click("Clear")
  type_in(tab, "tersnubs1a1")
  for each_tab in [tab, other] { each_tab.reload() }
  expect set_count(tab) == 15 and set_count(other) == 0
  other.click("Back issues")
  expect other.has_text(css(".clipping"), "Late Final edition, No. 7")
}
