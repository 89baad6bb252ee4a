import test_tabs { css, open_tab, role }
import ./player { coach, headline, type_in }

with test_tabs

test "the page opens on an empty frame, with each line's pieces sorted in its tray" {
  tab = open_tab("/")
  expect tab.count(css(".line")) == 3 and tab.count(css(".set")) == 0
  names = List.filled_by(7, at => tab.name_of(css("#tray-0 button:nth-of-type({at + 1})")))
  expect names == ["B", "E", "L", "O", "R", "S", "T"].map(face => "{face} in tray 1")
}

// LLOOOBBSSTTEERRR
// SSNNNUUUBBSS AAA
//  CCCOOOMMMMEETT
test "each ticket names what's in its column of the headline" {
  tab = open_tab("/")
  expect tab.texts(css(".ruler .probed")) == ["4", "7", "8", "9", "11", "12", "16"]
  expect tab.texts(css(".ticket")).map(text => text.replace(" ", ""))
    == ["CNO", "BOU", "MSU", "BMS", "MST", "EES", "AR"]
  expect tab.count(css(".mark.blank")) == 1
    and tab.is_visible(role(:img, "Column 16 names A, R, space"))
}

test "the first story goes as README.md shows" {
  tab = open_tab("/")
  tab.click("Hint")
  expect coach(tab).starts_with("Line 3’s M must go in columns 8–11.")
  tab.click("Set it")
  expect tab.texts(css(".mark.found")) == ["M", "M", "M"]
  for line in ["lobster", "snubs1a", "1comet1"] { type_in(tab, line) }
  expect coach(tab) == "Every probe agrees. Roll the press!" and tab.count(css(".probe.met")) == 7
  tab.click("Print")
  expect tab.is_visible("The Daily Quoin") and headline(tab) == ["LOBSTER", "SNUBS A", "COMET"]
  tab.click("Next story")
  expect tab.address() == "/?edition=morning&story=2"
}

test "the help opens and closes, and keys pressed in it set no type" {
  tab = open_tab("/")
  tab.click("How to play")
  expect tab.is_visible(role(:img, "Column 4 names A, X"))
  tab.press("l")
  tab.press("escape")
  expect tab.count(css("dialog")) == 0 and tab.count(css(".set")) == 0
}

test "the help explains notes, and the pencil's key does nothing in it or in the story's number" {
  tab = open_tab("/")
  tab.press_in("Story number", ".")
  tab.click("How to play")
  tab.click("Pencil notes")
  expect tab.has_text(css(".help"), "the probe meets one of these here")
  tab.press(".")
  tab.click("To work")
  expect tab.attribute("Pencil", "aria-pressed") == "false"
}

test "the help explains links with work" {
  tab = open_tab("/")
  for button in ["How to play", "Carrying on in another browser"] { tab.click(button) }
  expect tab.has_text(
    css(".help"),
    "copies a link to this story with your pieces and all your notes",
  )
}

test "every edition fits the width of a phone, a tablet and a laptop" {
  set_time_limit(120s)
  tab = open_tab("/")
  for edition in ["morning", "evening", "late", "cipher"] {
    tab.visit("/?edition={edition}&story=5")
    for width in [340, 768, 900, 1280] {
      tab.resize(width, 800)
      expect not tab.overflows_horizontally(css("html"))
    }
  }
}

test "clicking, typing and reloading at random breaks nothing" {
  set_time_limit(5m)
  open_tab(each("/", "/?edition=evening&story=3")).run_random_steps(80)
}
