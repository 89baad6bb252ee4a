// What happens to work while storage is full, and once there's room again.
import random { Rng }
import test_tabs { BrowserTab, css, open_blank_tab, open_tab }
import ./player {
  WorkShown, choose_edition, coach, enter_story_number, note, notes_shown, set_count,
  solve_first_story, type_in, work_shown,
}

with test_tabs

test "the game can be played when nothing can be saved" {
  tab = open_blank_tab()
  tab.set_storage_full(true)
  tab.visit("/")
  solve_first_story(tab)
  expect coach(tab) == "Every probe agrees. Roll the press!"
}

test "work that couldn't be saved stays on the bench, whatever storage says" {
  tab = open_tab("/")
  type_in(tab, "l")
  tab.set_storage_full(true)
  type_in(tab, "ob")
  tab.hide()
  tab.show()
  expect set_count(tab) == 3
  tab.set_storage_full(false)
  type_in(open_tab("/?edition=morning&story=2"), "3")
  expect set_count(tab) == 3
}

test "notes that couldn't be saved stay on the bench, and are saved with the next" {
  tab = open_tab("/")
  tab.set_storage_full(true)
  note(tab, 1, 7, "b")
  for button in ["Later story", "Earlier story"] { tab.click(button) }
  tab.set_storage_full(false)
  type_in(tab, "l")
  tab.reload()
  expect notes_shown(tab) == ["Note in line 1, column 7: B"]
}

const not_saved = "Your changes couldn't be saved on this device."

test "once another tab has made room, the next change saves all that's showing" {
  set_time_limit(5m)
  other = open_tab("/?edition=late&story=7")
  type_in(other, "4joy4as34frozen4squid1hugsthe1alps1on4a4dare2")
  for button in ["Print", "Put it down"] { other.click(button) }
  tab = open_tab("/?edition=morning&story=1")
  type_in(tab, "lob")
  tab.set_storage_full(true)
  type_in(tab, "s")
  expect tab.is_visible(not_saved)
  tab.click("Dismiss")
  tab.set_storage_full(false)
  other.click("Clear")
  type_in(tab, "tersnubs1a1")
  for each_tab in [tab, other] { each_tab.reload() }
  expect set_count(tab) == 15 and set_count(other) == 0
  other.click("Back issues")
  expect other.has_text(css(".clipping"), "Late Final edition, No. 7")
}

test "a back issue and a place that couldn't be saved go with the next change, beside another tab's" {
  set_time_limit(120s)
  (tab, other) = (open_tab("/"), open_tab("/?edition=evening&story=1"))
  solve_first_story(tab)
  tab.set_storage_full(true)
  for button in ["Print", "Next story"] { tab.click(button) }
  tab.set_storage_full(false)
  type_in(other, "2moody24puffin3weds2the3opera!3")
  for button in ["Print", "Next story"] { other.click(button) }
  type_in(tab, "3")
  expect tab.count(css("[role=alert]"), showing: "couldn't be saved") == 0
  reader = open_tab("/")
  expect reader.address() == "/?edition=morning&story=2"
  choose_edition(reader, "Evening")
  expect reader.address() == "/?edition=evening&story=2"
  reader.click("Back issues")
  expect reader.texts(css(".clipping b")).sorted()
    == ["LOBSTER SNUBS A COMET", "MOODY PUFFIN WEDS THE OPERA!"]
}

// Sets a piece in line 1, or ticks a face in line 3, where no piece hides it. Stories count from 0.
fn make_a_change(tab: BrowserTab, story: Int, edit rng: Rng) {
  if rng.below(2) == 0 {
    for key in ["left", "left", ["l", "e", "b"][story]] { tab.press(key) }
    for _ in 0..=rng.below(2) { tab.press("right") }
  } else {
    for key in [".", "down", "down"] { tab.press(key) }
    for _ in 0..rng.below(3) { tab.press("right") }
    tab.press_in(css(".offer:nth-of-type(1) input"), "space")
    tab.press(".")
  }
}

// What a tab showed when it couldn't save, and what was saved at the time.
data Failure { shown: List<Text>, saved_then: List<Text> }

// A plain record of a story's pieces, or of its notes. It has a place for each tab's failure.
data Half { saved: List<Text> = [], failures: List<Failure?> = [none, none] }

fn Half.shown_in(self, tab: Int) -> List<Text> { @failures[tab]?.shown else @saved }

fn Half.change(edit self, tab: Int, shown: List<Text>) {
  @failures[tab] = if shown == @saved { none } else { Failure { shown, saved_then: @saved } }
}

// Each change in a tab, on any story, tries to save all that the tab couldn't, unless the other
// tab has saved its own since.
fn Half.try_to_save(edit self, tab: Int, is_full: Bool) {
  if @failures[tab] is some(failure) and failure.saved_then != @saved { @failures[tab] = none }
  if not is_full and @failures[tab].take() is some(failure) { @saved = failure.shown }
}

data StoryRecord { pieces: Half = Half {}, notes: Half = Half {} }

test "with room, a change saves all that its tab couldn't, and keeps what another tab has saved" {
  set_time_limit(10m)
  var rng = random.new(each(1, 2, 3, 4))
  (tabs, reader) = ([open_tab("/"), open_tab("/")], open_tab("/"))
  var records = List.filled(3, StoryRecord {}), stories = [0, 0]
  for _ in 0..20 {
    (at, is_full) = (rng.below(2), rng.below(2) == 0)
    reader.set_storage_full(is_full)
    if rng.below(2) == 0 { stories[at] = rng.below(3) }
    (tab, story) = (tabs[at], stories[at])
    enter_story_number(tab, "{story + 1}")
    earlier = work_shown(tab)
    expect earlier.pieces == records[story].pieces.shown_in(at)
    expect earlier.notes == records[story].notes.shown_in(at)
    make_a_change(tab, story, edit rng)
    later = work_shown(tab)
    if later == earlier { continue }

    records[story].pieces.change(at, later.pieces)
    records[story].notes.change(at, later.notes)
    for edit record in records {
      record.pieces.try_to_save(at, is_full)
      record.notes.try_to_save(at, is_full)
    }

    if is_full { continue }
    for index, record in records {
      enter_story_number(reader, "{index + 1}")
      expect work_shown(reader)
        == WorkShown { pieces: record.pieces.saved, notes: record.notes.saved }
    }
  }
}
