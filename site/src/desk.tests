import test_tabs { css, open_tab }
import ./player {
  choose_edition, coach, headline, pieces_set, set_count, solve_first_story, story_number, type_in,
}
import ./samples { drafts_with_one_l }

with test_tabs

test "each edition remembers its story and its pieces" {
  tab = open_tab("/")
  expect tab.is_disabled("Earlier story")
  tab.click("Later story")
  type_in(tab, "3n")
  choose_edition(tab, "Late Final")
  expect tab.count(css(".line")) == 5 and set_count(tab) == 0 and story_number(tab) == "No. 1"
  tab.visit("/")
  expect tab.count(css(".line")) == 5
  choose_edition(tab, "Morning")
  expect set_count(tab) == 2 and story_number(tab) == "No. 2"
}

test "a held piece, a hint, the cursor and Undo don't follow the player to another story" {
  tab = open_tab("/?edition=late&story=1")
  for _ in 0..4 { tab.press("down") }
  type_in(tab, "f")
  tab.click("Hint")
  tab.click("U in tray 5")
  expect tab.count(css("#bench [aria-pressed=true], .hinted")) == 2
  choose_edition(tab, "Morning")
  expect tab.count(css("#bench [aria-pressed=true], .hinted")) == 0 and tab.is_disabled("Undo")
  type_in(tab, "l")
  expect tab.is_visible("L in line 1, columns 1–2")
}

test "the front page leads on to the next story, which has an address of its own" {
  tab = open_tab("/")
  solve_first_story(tab)
  tab.click("Print")
  tab.click("Next story")
  expect headline(tab).is_empty() and set_count(tab) == 0
  friend = open_tab(tab.address(), browser: "friend")
  expect story_number(friend) == "No. 2" and friend.is_visible("W in tray 1")
}

test "a broken link opens the first story" {
  tab = open_tab(each("/?edition=noon&story=3", "/?edition=late&story=0", "/?edition=late&story=x"))
  expect story_number(tab) == "No. 1" and tab.count(css(".line")) == 3
}

test "the last story that a link can name has no later one" {
  tab = open_tab("/?edition=morning&story=9223372036854775807")
  expect tab.is_disabled("Later story")
  type_in(tab, "mayorpawns2a1trifle")
  tab.click("Print")
  expect tab.is_visible("Copy puzzle link") and not tab.is_visible("Next story")
}

// The page runs as JavaScript, and the last story's number is too large for its floats.
test "an old link opens the story that it always did" {
  set_time_limit(120s)
  (edition, answer) = each(
    ("morning", "mayorpawns2a1trifle"),
    ("evening", "1wealthy1lobster34tames32winter3"),
    ("late", "1uproar1as4walrus34arrests33the4mint2on2stilts!2"),
    ("cipher", "1tfdhck33mxeefs22pdyyfsb1x2hxgxf1"),
  )
  tab = open_tab("/?edition={edition}&story=9223372036854775807")
  type_in(tab, answer)
  expect coach(tab) == "Every probe agrees. Roll the press!"
}

test "the address follows the edition as well as the number" {
  tab = open_tab("/")
  choose_edition(tab, "Evening")
  tab.click("Later story")
  expect tab.address() == "/?edition=evening&story=2"
}

const bad_link = "That link doesn't name a story."

test "each tab's address names its story, so a reload keeps it" {
  first = open_tab("/")
  expect first.address() == "/?edition=morning&story=1"
  type_in(first, "l")
  type_in(open_tab("/?edition=morning&story=2"), "2")
  third = open_tab("/")
  expect story_number(third) == "No. 2" and third.address() == "/?edition=morning&story=2"
  expect pieces_set(third) == ["2-unit space in line 1, columns 1–2"]
  first.reload()
  expect story_number(first) == "No. 1" and pieces_set(first) == ["L in line 1, columns 1–2"]
}

test "an address that names no story opens the latest, and says so if it tried to name one" {
  (address, is_bad) = each(
    ("/?edition=late&story=x", true),
    ("/?edition=noon&story=3", true),
    ("/?story=3", true),
    ("/?edition=late", true),
    ("/?story=", true),
    ("/?edition=late&story=9223372036854775808", true),
    ("/?from=mail", false),
  )
  tab = open_tab(address)
  expect tab.address() == "/?edition=morning&story=1" and tab.is_visible("L in tray 1")
  expect tab.is_visible(bad_link) == is_bad
  tab.click("Later story")
  tab.visit(address)
  expect tab.address() == "/?edition=morning&story=2" and story_number(tab) == "No. 2"
  expect tab.is_visible(bad_link) == is_bad
  tab.reload()
  expect not tab.is_visible(bad_link)
}

test "naming the story adds no step to the Back button" {
  tab = open_tab("/?edition=morning&story=5")
  tab.visit(each("/", "/?story=x", "/?edition=morning&story=2"))
  tab.click("Later story")
  tab.back()
  expect tab.address() == "/?edition=morning&story=5" and story_number(tab) == "No. 5"
}

// Adding a fragment makes a step in the history, and Back then changes the address with no reload.
test "the story follows an address that changes while the page is open" {
  tab = open_tab("/?edition=morning&story=5")
  tab.visit("/?edition=morning&story=5#top")
  tab.click("Later story")
  tab.back()
  expect tab.address() == "/?edition=morning&story=5" and story_number(tab) == "No. 5"
}

test "a linked story is the player's place in its edition, before any move" {
  tab = open_tab("/?edition=late&story=7")
  for title in ["Morning", "Late Final"] { choose_edition(tab, title) }
  expect story_number(tab) == "No. 7" and tab.count(css(".line")) == 5
}

test "a story that was only opened is the latest, even by a reload" {
  first = open_tab("/?edition=evening&story=4")
  expect open_tab("/").address() == "/?edition=evening&story=4"
  _ = open_tab("/?edition=morning&story=2")
  first.reload()
  expect open_tab("/").address() == "/?edition=evening&story=4"
}

test "opening a story keeps the pieces that this tab hasn't heard of" {
  tab = open_tab("/?edition=morning&story=2")
  tab.store(:local, "drafts", drafts_with_one_l, is_heard: false)
  tab.click("Earlier story")
  expect pieces_set(tab) == ["L in line 1, columns 1–2"]
  tab.reload()
  expect pieces_set(tab) == ["L in line 1, columns 1–2"]
}

// A browser has no lock on storage, so a tab that's loading would save over another's latest move.
test "opening a story doesn't write the drafts" {
  tab = open_tab("/")
  type_in(tab, "l")
  saved = tab.stored(:local, "drafts")
  other = open_tab("/?edition=morning&story=2")
  other.click("Later story")
  expect saved is not none and tab.stored(:local, "drafts") == saved
}
