import test_tabs { css, open_blank_tab, open_tab, role }
import ../player {
  choose_edition, click_column, enter_story_number, pieces_set, set_count, story_number, type_in,
}

with test_tabs

const field = "Story number"
const wanted = "Type a whole number from 1 to 9223372036854775807."

test "a number opens its story, and its digits set no spaces" {
  tab = open_tab("/?edition=morning&story=2")
  expect tab.is_visible("2-unit space in tray 1") and tab.is_visible("3-unit space in tray 1")
  enter_story_number(tab, "23")
  expect story_number(tab) == "No. 23" and tab.address() == "/?edition=morning&story=23"
  expect set_count(tab) == 0
  enter_story_number(tab, "2")
  expect tab.address() == "/?edition=morning&story=2" and set_count(tab) == 0
}

test "anything else leaves the story open, and says what's wanted" {
  tab = open_tab("/")
  type_in(tab, "l")
  for text in ["0", "x", "1.5", "", "9223372036854775808", "-3", "2 3"] {
    enter_story_number(tab, text)
    expect tab.texts(role(:alert)) == [wanted] and tab.address() == "/?edition=morning&story=1"
    expect pieces_set(tab) == ["L in line 1, columns 1–2"]
  }

  tab.press("5")
  expect story_number(tab) == "No. 5" and not tab.is_visible(wanted)
  tab.press("escape")
  expect story_number(tab) == "No. 1" and tab.address() == "/?edition=morning&story=1"
  enter_story_number(tab, "9223372036854775807")
  expect story_number(tab) == "No. 9223372036854775807" and tab.is_disabled("Later story")
}

test "the story is of the same edition, becomes the player's place, and can be typed in at once" {
  tab = open_tab("/?edition=evening&story=9")
  enter_story_number(tab, " 1 ")
  for title in ["Morning", "Evening"] { choose_edition(tab, title) }
  expect tab.address() == "/?edition=evening&story=1"
  choose_edition(tab, "Morning")
  enter_story_number(tab, "2")
  type_in(tab, "2")
  expect pieces_set(tab) == ["2-unit space in line 1, columns 1–2"] and story_number(tab) == "No. 2"
}

test "entering the open story's own number keeps its Undo" {
  tab = open_tab("/")
  type_in(tab, "l")
  enter_story_number(tab, "1")
  expect tab.is_enabled("Undo")
}

test "leaving the number cancels it, and takes its complaint away" {
  tab = open_tab("/")
  if each(true, false) { enter_story_number(tab, "x") } else { tab.type(field, "5") }
  match each("tab", "frame", "drag") {
    "tab" => tab.press("tab")
    "frame" => click_column(tab, 3, 8.0)
    else => tab.drag("L in tray 1", css("#line-0"))
  }

  expect story_number(tab) == "No. 1" and tab.address() == "/?edition=morning&story=1"
  expect not tab.is_visible(wanted) and not tab.is_focused(field)
}

test "typing a long number moves none of the header's buttons" {
  tab = open_tab("/")
  earlier = tab.bounding_boxes(css("header button"))
  tab.type(field, "123456789")
  expect tab.bounding_boxes(css("header button")) == earlier
}

test "no key that's pressed in the number reaches the frame, the cursor or the held piece" {
  tab = open_tab("/")
  type_in(tab, "lob")
  tab.click("Undo")
  is_holding = each(false, true)
  if is_holding { tab.click("O in line 1, columns 3–5") }
  for key in [
    "b", "1", "left", "right", "down", "backspace", "delete", "ctrl+z", "ctrl+shift+z", "escape",
  ] {
    tab.press_in(field, key)
    expect pieces_set(tab) == ["L in line 1, columns 1–2", "O in line 1, columns 3–5"]
    expect tab.count(css(".set[aria-pressed=true]")) == if is_holding { 1 } else { 0 }
  }

  type_in(tab, "s")
  expect tab.is_visible("S in line 1, columns 8–9")
}

test "a click or a tap selects the number, so that typing replaces it" {
  tab = open_blank_tab()
  is_touch = each(false, true)
  if is_touch { tab.add_touch_screen() }
  tab.visit("/?edition=morning&story=12")
  if is_touch { tab.tap(field) } else { tab.click(field) }
  for key in ["3", "4", "enter"] { tab.press(key) }
  expect tab.address() == "/?edition=morning&story=34"
}

test "the longest number and the complaint fit a phone" {
  tab = open_tab("/?edition=morning&story=9223372036854775807")
  tab.resize(340, 700)
  enter_story_number(tab, "92233720368547758070")
  box = tab.bounding_box(role(:alert))
  expect not tab.overflows_horizontally(css("html")) and box.x >= 0.0 and box.x + box.width <= 340.0
}
