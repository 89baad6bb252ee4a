import test_tabs { css, open_tab, wait }
import ./player {
  coach, copy_my_work, note, pieces_set, solve_first_story, symbols_for, texts_stored, type_in,
}

with test_tabs

const copied = "Copied. The link has your pieces and notes."

test "Copy my work is disabled until there's a piece or a note" {
  tab = open_tab("/")
  expect tab.is_disabled("Copy my work")
  type_in(tab, each("l", ".o."))
  expect tab.is_enabled("Copy my work")
  tab.click("Clear")
  expect tab.is_disabled("Copy my work")
}

// Links that have been sent depend on this. If it fails, mend the code and not the record.
test "the link names the story, and then has its work" {
  tab = open_tab("/")
  type_in(tab, "lob")
  note(tab, 2, 9, "bs")
  expect copy_my_work(tab)
    == "/?edition=morning&story=1&work=60130000000000000000000000000003000000000028eb024e"
  expect tab.is_visible(copied)
}

test "copying changes nothing, not even Redo or a held piece" {
  tab = open_tab("/")
  type_in(tab, "lob")
  for button in ["Undo", "R in tray 1"] { tab.click(button) }
  (kept, pieces, sentence) = (texts_stored(tab), pieces_set(tab), coach(tab))
  _ = copy_my_work(tab)
  expect texts_stored(tab) == kept and pieces_set(tab) == pieces and coach(tab) == sentence
  expect tab.is_enabled("Redo") and tab.address() == "/?edition=morning&story=1"
}

test "Copy puzzle link gives only the puzzle" {
  tab = open_tab("/")
  solve_first_story(tab)
  for button in ["Print", "Copy puzzle link"] { tab.click(button) }
  expect tab.copied() == "https://page.test/?edition=morning&story=1"
  expect tab.is_visible("Copied. The link gives the puzzle, and not its answer.")
}

type Refusing {}

Refusing is Copier {
  fn write(self, _text: Str) -> Copier.write { :refused }
}

test "if the browser won't copy, the page shows the link" with Copier = Refusing {} {
  tab = open_tab("/")
  tab.resize(390, 800)
  type_in(tab, "lob")
  note(tab, 2, 9, "bs")
  tab.click("Copy my work")
  wait(1m)
  expect not tab.overflows_horizontally(css(".toast"))
  expect not tab.is_visible(copied)
  expect tab.has_text(css(".toast"), "work=60130000000000000000000000000003000000000028eb024e")
}

test "the longest story number and the largest frame fit in a link, and come back" {
  set_time_limit(120s)
  id = StoryId { edition: Edition.all[each(0..Edition.all.size)], number: Int.max_value() }
  tab = open_tab("/{puzzle_query(id)}")
  type_in(tab, symbols_for(id))
  link = copy_my_work(tab)
  friend = open_tab(link, browser: "friend")
  friend.click("Carry on")
  expect link.size <= 400 and pieces_set(friend) == pieces_set(tab)
  expect coach(friend) == "Every probe agrees. Roll the press!"
}
