import random
import test_tabs { BrowserTab, css, open_blank_tab, open_tab, wait }
import ./news/story { StoryId, pick }
import ./player {
  Turn, WorkShown, choose_edition, enter_story_number, notes_shown, set_count, symbols_for,
  take_turn, texts_stored, type_in, work_shown,
}
import ./samples { drafts_with_one_l }

with test_tabs

// A crash takes the browser's texts back to how they stood at some earlier time.
fn crash_and_open(
  tab: BrowserTab,
  on_disk: Map<Text, Text?>,
  address: Str,
  is_full: Bool = false,
) -> BrowserTab {
  wait(5s)
  tab.close()
  next = open_blank_tab()
  for key in next.stored_keys(:local) { next.store(:local, key, none) }
  for key, text in on_disk { next.store(:local, key, text) }
  next.set_storage_full(is_full)
  next.visit(address)
  wait(1s)
  next
}

// `work` is that of the first three stories.
data Everything { work: List<WorkShown>, back_issues: List<Text> }

fn everything(tab: BrowserTab) -> Everything {
  var work = List<WorkShown>()
  for number in 1..=3 {
    enter_story_number(tab, "{number}")
    work.push(work_shown(tab))
  }

  tab.click("Back issues")
  back_issues = tab.texts(css(".clipping"))
  tab.click("Close")
  Everything { work, back_issues }
}

test "however far back a crash takes the browser's storage, all the work and back issues return" {
  set_time_limit(10m)
  var rng = random.new(each(1, 2, 3))
  var tab = open_tab("/")
  for number in 1..=3 {
    var moments = [texts_stored(tab)].list()
    for _ in 0..5 {
      tab.visit("/?edition=morning&story={number + rng.below(4 - number)}")
      for _ in 0..2 {
        take_turn(tab, pick([Turn.hint, :hint, :note, :undo, :clear], edit rng))
      }

      moments.push(texts_stored(tab))
    }

    tab.visit("/?edition=morning&story={number}")
    take_turn(tab, :clear)
    type_in(tab, symbols_for(StoryId { edition: :morning, number }))
    for button in ["Print", "Put it down"] { tab.click(button) }
    take_turn(tab, pick([Turn.undo, :clear], edit rng))
    earlier = everything(tab)
    tab = crash_and_open(tab, moments[rng.below(moments.size)], "/")
    expect everything(tab) == earlier and earlier.back_issues.size == number
  }
}

test "what an earlier release saved is all there, and stays gone once it's cleared" {
  set_time_limit(120s)
  tab = open_blank_tab()
  (first, second) = (`{"edition":"morning","number":1}`, `{"edition":"morning","number":2}`)
  moves = [
    `{"id":{"row":0,"index":0},"start":6}`,
    `{"id":{"row":0,"index":1},"start":3}`,
    `{"id":{"row":0,"index":2},"start":12}`,
    `{"id":{"row":0,"index":3},"start":8}`,
    `{"id":{"row":0,"index":5},"start":0}`,
  ].join(",")
  notes = `[{"at":{"row":1,"column":14},"faces":["S"]}]`
  tab.store(:local, "drafts", `[{"id":` + second + `,"moves":[` + moves + `]}]`)
  tab.store(:local, "notes", `[{"id":` + second + `,"notes":` + notes + `}]`)
  tab.store(:local, "clippings", `[{"id":` + first + `,"headline":"LOBSTER SNUBS A COMET"}]`)
  tab.store(:local, "places", `[{"edition":"evening","number":4},` + "{first},{second}]")
  tab.visit("/")
  expect tab.address() == "/?edition=morning&story=2" and set_count(tab) == 5
  expect notes_shown(tab) == ["Note in line 2, column 15: S"]
  tab.click("Back issues")
  expect tab.texts(css(".clipping")) == ["LOBSTER SNUBS A COMET Morning edition, No. 1"]
  for button in ["Close", "Clear", "Clear"] { tab.click(button) }
  tab.reload()
  wait(1s)
  expect tab.address() == "/?edition=morning&story=2" and work_shown(tab).is_empty()
  choose_edition(tab, "Evening")
  expect tab.address() == "/?edition=evening&story=4"
}

test "with no crash, a move in a tab that's running an earlier release is never taken back" {
  tab = open_tab("/")
  type_in(tab, "lob")
  wait(5s)
  tab.store(:local, "drafts", drafts_with_one_l)
  tab.reload()
  wait(1s)
  expect work_shown(tab) == WorkShown { pieces: ["L in line 1, columns 1–2"], notes: [] }
}

test "work that a crash took returns while storage is full, and is saved once there's room" {
  set_time_limit(120s)
  var tab = open_tab("/")
  type_in(tab, "l")
  on_disk = texts_stored(tab)
  type_in(tab, "ob")
  tab = crash_and_open(tab, on_disk, "/?edition=morning&story=2", is_full: true)
  tab.click("Earlier story")
  expect set_count(tab) == 3
  tab.click("Later story")
  tab.set_storage_full(false)
  type_in(tab, "3")
  tab.visit("/?edition=morning&story=1")
  expect set_count(tab) == 3
}
