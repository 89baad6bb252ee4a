import test_tabs { BrowserTab, css, open_blank_tab, open_tab, role }
import ./player {
  coach, copied_link, copy_my_work, faces_on_offer, headline, note, notes_shown, pieces_set, set_at,
  set_count, story_number, type_in, work_shown,
}
import ./samples { first_story, lob, lob_link, lob_work, open_over_own_work }

with test_tabs

const damaged = "The work in that link is damaged."

fn follow(link: Str) -> BrowserTab {
  tab = open_tab(link, browser: "laptop")
  tab.click("Carry on")
  tab
}

fn is_asking(tab: BrowserTab) -> Bool { tab.is_visible("Carry on from this link?") }

fn expect_lob_and_its_note(tab: BrowserTab) {
  expect pieces_set(tab) == lob and notes_shown(tab) == ["Note in line 2, column 9: B or S"]
  expect coach(tab) == "18 pieces to set. 0 of 7 probes satisfied." and not is_asking(tab)
}

test "a link's pieces and notes are kept, shared between tabs, and can be carried on from" {
  set_time_limit(120s)
  phone = open_tab("/")
  type_in(phone, "lob")
  note(phone, 2, 9, "bs")
  waiting = open_tab(first_story, browser: "laptop")
  laptop = follow(copy_my_work(phone))
  expect_lob_and_its_note(laptop)
  expect_lob_and_its_note(waiting)
  laptop.reload()
  expect_lob_and_its_note(laptop)
  expect_lob_and_its_note(open_tab(first_story, browser: "laptop"))
  set_at(laptop, 1, 8, "stersnubs1a1comet1")
  expect coach(laptop) == "Every probe agrees. Roll the press!"
}

test "a link brings notes with no pieces" {
  phone = open_tab("/")
  for line in [1, 3] { note(phone, line, 12, "e") }
  laptop = open_tab(copy_my_work(phone), browser: "laptop")
  expect laptop.is_visible("It has 2 notes for Morning No. 1.")
  laptop.click("Carry on")
  expect notes_shown(laptop) == ["Note in line 1, column 12: E", "Note in line 3, column 12: E"]
  expect laptop.is_visible(role(:img, "Column 12 names E (noted), E (noted), S"))
  expect set_count(laptop) == 0
}

test "a link brings wrong pieces, and hidden notes" {
  phone = open_tab("/")
  note(phone, 3, 9, "m")
  note(phone, 1, 7, "o")
  for (line, column, face) in [(3, 8, "m"), (1, 6, "b"), (2, 1, "b")] {
    set_at(phone, line, column, face)
  }

  laptop = follow(copy_my_work(phone))
  expect pieces_set(laptop)
    == ["B in line 1, columns 6–7", "B in line 2, columns 1–2", "M in line 3, columns 8–11"]
  expect coach(laptop) == "Your note in line 1, column 7 doesn't allow the B."
  laptop.click("Hint")
  expect coach(laptop) == "Line 2’s B doesn’t belong in columns 1–2."
  laptop.click("Clear")
  expect notes_shown(laptop) == ["Note in line 1, column 7: O", "Note in line 3, column 9: M"]
}

test "later moves don't alter a link, and Undo steps stay with the sender" {
  phone = open_tab("/")
  type_in(phone, "lob")
  link = copy_my_work(phone)
  type_in(phone, "ster")
  laptop = follow(link)
  expect pieces_set(laptop) == lob and set_count(phone) == 7
  for _ in 0..4 { phone.click("Undo") }
  expect pieces_set(phone) == lob
  phone.click("Undo")
  expect pieces_set(phone) == lob[..2]
  laptop.press("ctrl+z")
  expect work_shown(laptop).is_empty() and laptop.is_disabled("Undo")
}

// Goes up and down each probe in turn, and types every face that's offered.
fn note_every_face(tab: BrowserTab) {
  tab.press(".")
  for probe in 0..tab.count(css(".ruler .probed")) {
    for _ in 0..tab.count(css(".line")) {
      for face in faces_on_offer(tab) {
        tab.press(if face == "space" { "1" } else { face.lower_ascii() })
      }

      tab.press(if probe % 2 == 0 { "down" } else { "up" })
    }

    tab.press("right")
  }

  tab.press(".")
}

test "a solved Late Final with every note fits in a link, which prints nothing" {
  set_time_limit(5m)
  phone = open_tab("/?edition=late&story=7")
  note_every_face(phone)
  all_notes = notes_shown(phone)
  type_in(phone, "4joy4as34frozen4squid1hugsthe1alps1on4a4dare2")
  link = copy_my_work(phone)
  expect link.size <= 400
  laptop = follow(link)
  expect set_count(laptop) == 45 and coach(laptop) == "Every probe agrees. Roll the press!"
  expect headline(laptop).is_empty()
  laptop.click("Back issues")
  expect laptop.has_text(css("dialog"), "Nothing has gone to press yet.")
  for button in ["Close", "Print", "Copy puzzle link"] { laptop.click(button) }
  friend = open_tab(copied_link(laptop), browser: "friend")
  expect story_number(friend) == "No. 7" and work_shown(friend).is_empty() and not is_asking(friend)
  for button in ["Put it down", "Clear"] { laptop.click(button) }
  expect all_notes.size == 60 and notes_shown(laptop) == all_notes
}

test "a damaged link opens its story with none of its work, and leaves the player's own" {
  work = each(lob_work[..49], lob_work[..47], "~~~", "", "%ff%00", "7{lob_work[1..]}")
  tab = open_tab("{first_story}&work={work}")
  expect tab.is_visible(damaged) and work_shown(tab).is_empty() and not is_asking(tab)
  expect tab.address() == first_story and tab.is_visible("L in tray 1")
  type_in(tab, "r")
  tab.visit("{first_story}&work={work}")
  expect tab.is_visible(damaged) and pieces_set(tab) == ["R in line 1, columns 1–3"]
  tab.reload()
  expect not tab.is_visible(damaged)
}

test "one story's work is damaged in a link to another" {
  tab = open_tab("/?edition=morning&story=2&work={lob_work}")
  expect tab.is_visible(damaged) and work_shown(tab).is_empty() and story_number(tab) == "No. 2"
}

test "the work is ignored in a link that names no story" {
  (query, is_bad) = each(("edition=noon&story=1&", true), ("story=1&", true), ("", false))
  tab = open_tab("/?{query}work={each(lob_work, "~~~")}")
  expect tab.address() == first_story and work_shown(tab).is_empty() and not is_asking(tab)
  expect tab.is_visible("That link doesn't name a story.") == is_bad and not tab.is_visible(damaged)
}

fn expect_own_work(tab: BrowserTab) {
  expect pieces_set(tab) == ["R in line 1, columns 1–3"] and not is_asking(tab)
  expect notes_shown(tab) == ["Note in line 3, column 9: M"]
}

test "opening a link changes nothing, unless the player carries on from it" {
  tab = open_over_own_work()
  expect tab.is_visible("It has 3 pieces and 1 note for Morning No. 1.")
  expect tab.has_text(css("dialog"), "That would replace your own 1 piece and 1 note.")
  expect tab.is_focused("Keep my own") and tab.address() == first_story
  type_in(tab, "lob")
  expect_own_work(open_tab(first_story))
  match each("button", "escape", "reload") {
    "button" => tab.click("Keep my own")
    "escape" => tab.press("escape")
    else => tab.reload()
  }

  expect_own_work(tab)
}

test "carrying on replaces the player's own work, as one step that Undo takes back" {
  tab = open_over_own_work()
  tab.click("Carry on")
  expect_lob_and_its_note(tab)
  tab.click("Undo")
  expect_own_work(tab)
  tab.reload()
  expect_own_work(tab)
}

test "a reload or Back doesn't bring a link's work again over later moves" {
  tab = follow(lob_link)
  set_at(tab, 1, 8, "s")
  tab.reload()
  tab.visit("/?edition=late&story=3")
  tab.back()
  expect set_count(tab) == 4 and not is_asking(tab)
}

test "a link asks nothing of a player who already has just its work" {
  tab = follow(lob_link)
  tab.visit(lob_link)
  expect_lob_and_its_note(tab)
}

test "the question, and Undo, take in what another tab does while it waits" {
  tab = open_tab(lob_link)
  expect tab.is_focused("Carry on") and tab.is_visible("Start afresh")
  other = open_tab(first_story)
  type_in(other, "r")
  expect tab.has_text(css("dialog"), "That would replace your own 1 piece.")
  note(other, 3, 9, "m")
  expect tab.has_text(css("dialog"), "That would replace your own 1 piece and 1 note.")
  tab.click("Carry on")
  expect_lob_and_its_note(other)
  tab.click("Undo")
  expect_own_work(other)
}

test "a link's work can be carried on from when nothing can be saved" {
  tab = open_blank_tab()
  tab.set_storage_full(true)
  tab.visit(lob_link)
  tab.click("Carry on")
  expect_lob_and_its_note(tab)
}

test "clicking, typing and reloading at random after a link breaks nothing" {
  set_time_limit(5m)
  open_over_own_work().run_random_steps(40)
}
