// Which drafts are kept and which go, and what becomes of a damaged one.
import test_tabs { BrowserTab, css, open_blank_tab, open_tab, wait }
import ./archive { Clipping }
import ./news/story { StoryNumber }
import ./player {
  coach, note, notes_shown, pieces_set, set_count, solve_first_story, symbols_for, take_turn,
  type_in,
}
import ./rules/frame { PieceId }

fn morning(number: StoryNumber) -> StoryId { StoryId { edition: :morning, number } }

const one_move: List<Move> = [Move { id: PieceId { row: 0, index: 0 }, start: 0 }]

// The numbers of the drafts that are left, after a move in each of these stories in turn.
fn left_after(trail: [StoryId], printed: Set<StoryId>) -> List<Int> {
  var drafts = List<PieceDraft>()
  for at, id in trail {
    file(edit drafts, PieceDraft { id, moves: one_move }, printed, trail[..at + 1])
  }

  drafts.map(draft => Int(draft.id.number))
}

test "each edition keeps its 50 latest printed drafts" {
  trail = [StoryId { edition: :late, number: 7 }] + List.filled_by(60, at => morning(at + 1))
  expect left_after(trail, Set.of(trail)) == [7] + List.filled_by(50, at => 11 + at)
}

test "unprinted drafts are all kept, and take none of the printed ones' room" {
  printed = Set.of(List.filled_by(100, at => morning(2 * at + 2)))
  expect left_after(List.filled_by(200, at => morning(at + 1)), printed)
    == List.filled_by(50, at => 2 * at + 1) + List.filled_by(100, at => 101 + at)
}

test "saved moves that don't fit are left out" with test_tabs {
  tab = open_tab("/")
  moves = [(9, 0, 0), (0, 99, 0), (0, 0, 15), (0, 0, -1), (0, 2, 0)].map(
    ((row, index, start)) => Move { id: PieceId { row, index }, start }
  )
  drafts: List<PieceDraft> = [PieceDraft { id: StoryId { edition: :morning, number: 1 }, moves }]
  tab.store(:local, "drafts", json.encode(drafts))
  tab.reload()
  expect set_count(tab) == 1 and tab.is_visible("L in line 1, columns 1–2")
}

test "pieces that can't be read are set aside without a word, and the notes stay" with test_tabs {
  earlier = open_tab("/")
  type_in(earlier, "lob")
  note(earlier, 2, 8, "u")
  earlier.close()
  tab = open_blank_tab()
  text = tab.stored(:local, "drafts") else panic("the pieces weren't saved")
  tab.store(:local, "drafts", text[..text.size - 3])
  tab.visit("/?edition=morning&story=1")
  wait(1s)
  expect set_count(tab) == 0 and notes_shown(tab) == ["Note in line 2, column 8: U"]
  expect tab.texts(css("[role=alert], .toast")).all(shown => shown.is_empty())
}

// Adds 50 printed drafts to what's saved, as another tab would.
fn print_50_elsewhere(tab: BrowserTab, from: StoryNumber) {
  ids = List.filled_by(50, at => morning(from + at))
  earlier = json.decode<List<PieceDraft>>(tab.stored(:local, "drafts") else "[]")
  tab.store(
    :local,
    "drafts",
    json.encode(earlier + ids.map(id => PieceDraft { id, moves: one_move })),
  )
  tab.store(:local, "clippings", json.encode(ids.map(id => Clipping { id, headline: "OLD NEWS" })))
  trail = json.decode<List<StoryId>>(tab.stored(:local, "places") else "[]")
  tab.store(:local, "places", json.encode(trail + ids))
}

test "looking at new stories, or working on one, costs none of 50 printed drafts" with test_tabs {
  tab = open_tab("/?edition=morning&story=51")
  print_50_elsewhere(tab, 1)
  for button in ["Later story", "Later story", "Hint", "Set it"] { tab.click(button) }
  tab.visit("/?edition=morning&story=1")
  expect set_count(tab) == 1
}

test "printing or opening a story saves it from being the printed draft that goes" with test_tabs {
  tab = open_tab("/")
  solve_first_story(tab)
  print_50_elsewhere(tab, 2)
  for button in ["Print", "Next story"] { tab.click(button) }
  tab.visit("/?edition=morning&story=99")
  take_turn(tab, :hint)
  for (number, pieces) in [(1, 21), (2, 1), (3, 0), (4, 1)] {
    tab.visit("/?edition=morning&story={number}")
    expect set_count(tab) == pieces
  }

  tab.click("Back issues")
  expect tab.count(css(".clipping")) == 51
}

test "work that's put aside outlasts 51 printed stories" with test_tabs {
  set_time_limit(10m)
  tab = open_tab("/")
  type_in(tab, "lob")
  tab.click("Later story")
  for number in 2..=52 {
    type_in(tab, symbols_for(morning(number)))
    for button in ["Print", "Next story"] { tab.click(button) }
  }

  tab.reload()
  tab.click("Back issues")
  expect tab.count(css(".clipping")) == 51
  tab.visit("/?edition=morning&story=1")
  expect pieces_set(tab)
    == ["L in line 1, columns 1–2", "O in line 1, columns 3–5", "B in line 1, columns 6–7"]
  tab.click("Later story")
  for _ in 3..=52 {
    tab.click("Later story")
    expect coach(tab) == "Every probe agrees. Roll the press!"
  }
}

test "a misprint and 59 stories that were only begun are all kept" with test_tabs {
  set_time_limit(5m)
  tab = open_tab("/")
  type_in(tab, "bolstersnubs1a1comet1")
  for button in ["Print", "Put it down"] { tab.click(button) }
  for number in 2..=60 {
    tab.click("Later story")
    type_in(tab, symbols_for(morning(number)).first_bytes(1))
  }

  tab.reload()
  for number in reverse 2..=60 {
    expect set_count(tab) == 1 and tab.address() == "/?edition=morning&story={number}"
    tab.click("Earlier story")
  }

  expect set_count(tab) == 21
}

test "notes alone are shared between tabs, and outlast 51 printed stories" with test_tabs {
  set_time_limit(10m)
  first = open_tab("/")
  note(first, 1, 7, "bo")
  second = open_tab("/")
  expect notes_shown(second) == ["Note in line 1, column 7: B or O"] and first.is_enabled("Undo")
  note(second, 3, 9, "m")
  both: List<Text> = ["Note in line 1, column 7: B or O", "Note in line 3, column 9: M"]
  expect notes_shown(first) == both and first.is_disabled("Undo")
  expect notes_shown(open_tab(first.address(), browser: "friend")).is_empty()
  second.close()

  first.click("Later story")
  expect notes_shown(first).is_empty()
  for number in 2..=52 {
    type_in(first, symbols_for(morning(number)))
    for button in ["Print", "Next story"] { first.click(button) }
  }

  first.visit("/?edition=morning&story=1")
  first.click("Pencil")
  first.reload()
  expect notes_shown(first) == both and first.attribute("Pencil", "aria-pressed") == "false"
}

test "a printed story's notes go when its pieces do, and not before" with test_tabs {
  (is_touched, pieces, notes) = each((true, 1, 1), (false, 0, 0))
  tab = open_tab("/")
  type_in(tab, "l.o.")
  tab.click("Later story")
  print_50_elsewhere(tab, 2)
  printed = List.filled_by(51, at => morning(at + 1))
  tab.store(:local, "clippings", json.encode(printed.map(id => Clipping { id, headline: "NEWS" })))
  tab.store(:local, "places", json.encode(printed))
  if is_touched { tab.visit("/?edition=morning&story=1") }
  tab.visit("/?edition=morning&story=99")
  take_turn(tab, :hint)
  tab.visit("/?edition=morning&story=1")
  expect set_count(tab) == pieces and notes_shown(tab).size == notes
}
