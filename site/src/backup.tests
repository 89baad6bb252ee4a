import random
import test_tabs { BrowserTab, css, open_blank_tab, open_tab, wait }
import ./news/story { StoryId, pick }
import ./player {
  Turn, WorkShown, enter_story_number, set_count, symbols_for, take_turn, texts_stored, type_in,
  work_shown,
}

with test_tabs

// A crash takes the browser's texts back to how they stood at some earlier time.
fn crash_and_open(
  tab: BrowserTab,
  on_disk: Map<Text, Text?>,
  address: Str,
  is_full: Bool = false,
) -> BrowserTab {
  wait(5s)
  tab.close()
  next = open_blank_tab()
  for key in next.stored_keys(:local) { next.store(:local, key, none) }
  for key, text in on_disk { next.store(:local, key, text) }
  next.set_storage_full(is_full)
  next.visit(address)
  wait(1s)
  next
}

// `work` is that of the first three stories.
data Everything { work: List<WorkShown>, back_issues: List<Text> }

fn everything(tab: BrowserTab) -> Everything {
  var work = List<WorkShown>()
  for number in 1..=3 {
    enter_story_number(tab, "{number}")
    work.push(work_shown(tab))
  }

  tab.click("Back issues")
  back_issues = tab.texts(css(".clipping"))
  tab.click("Close")
  Everything { work, back_issues }
}

test "however far back a crash takes the browser's storage, all the work and back issues return" {
  set_time_limit(10m)
  var rng = random.new(each(1, 2, 3))
  var tab = open_tab("/")
  for number in 1..=3 {
    var moments = [texts_stored(tab)].list()
    for _ in 0..5 {
      tab.visit("/?edition=morning&story={number + rng.below(4 - number)}")
      for _ in 0..2 {
        take_turn(tab, pick([Turn.hint, :hint, :note, :undo, :clear], edit rng))
      }

      moments.push(texts_stored(tab))
    }

    tab.visit("/?edition=morning&story={number}")
    take_turn(tab, :clear)
    type_in(tab, symbols_for(StoryId { edition: :morning, number }))
    for button in ["Print", "Put it down"] { tab.click(button) }
    take_turn(tab, pick([Turn.undo, :clear], edit rng))
    earlier = everything(tab)
    tab = crash_and_open(tab, moments[rng.below(moments.size)], "/")
    expect everything(tab) == earlier and earlier.back_issues.size == number
  }
}

test "work that a crash took returns while storage is full, and is saved once there's room" {
  set_time_limit(120s)
  var tab = open_tab("/")
  type_in(tab, "l")
  on_disk = texts_stored(tab)
  type_in(tab, "ob")
  tab = crash_and_open(tab, on_disk, "/?edition=morning&story=2", is_full: true)
  tab.click("Earlier story")
  expect set_count(tab) == 3
  tab.click("Later story")
  tab.set_storage_full(false)
  type_in(tab, "3")
  tab.visit("/?edition=morning&story=1")
  expect set_count(tab) == 3
}
