import test_tabs { css, open_tab, wait }
import ./player { headline, set_count, solve_first_story, type_in }

with test_tabs

test "the right headline is printed with its story" {
  tab = open_tab("/")
  solve_first_story(tab)
  tab.click("Print")
  expect headline(tab) == ["LOBSTER", "SNUBS A", "COMET"] and not tab.is_visible("Misprint")
  expect tab.has_text(css(".report"), "Yesterday a lobster snubbed a comet")
}

test "a frame with a gap can't be printed" {
  tab = open_tab("/")
  type_in(tab, "lobstersnubs1a1comet")
  expect tab.is_disabled("Print")
}

test "a wrong headline comes out as a misprint, which doesn't give the story away" {
  tab = open_tab("/")
  type_in(tab, "bolstersnubs1a1comet1")
  tab.click("Print")
  expect headline(tab) == ["BOLSTER", "SNUBS A", "COMET"] and tab.is_visible("Misprint")
  expect tab.is_visible("The editor has fainted. 1 probe disagrees with this, in column 7.")
  expect not tab.screen().lower_ascii().contains("lobster")

  // Keys don't reach the frame while the paper covers it.
  tab.press("backspace")
  tab.click("Put it down")
  expect set_count(tab) == 21 and headline(tab).is_empty()
}

test "the Cipher edition is set in code, and printed in plain words" {
  set_time_limit(120s)
  tab = open_tab("/?edition=cipher&story=1")
  while tab.is_enabled("Hint") {
    tab.click("Hint")
    tab.click("Set it")
  }

  tab.click("Print")
  story = write_story(StoryId { edition: :cipher, number: 1 })
  expect headline(tab).join(" ").replace("!", "")
    == story.event.sentence(story.event.deed.present).upper_ascii()
  expect headline(tab) != story.puzzle.lines.map(line => wording(line))
}

test "on a phone, the paper opens at its masthead" {
  tab = open_tab("/")
  tab.resize(375, 600)
  solve_first_story(tab)
  tab.click("Print")
  wait(2s)
  expect 0.0 < tab.bounding_box(css(".nameplate")).y < 60.0
}

test "a printout has the front page, without its buttons" {
  tab = open_tab("/")
  solve_first_story(tab)
  tab.click("Print")
  tab.set_printing(true)
  expect tab.is_visible("The Daily Quoin") and not tab.is_visible("Next story")
}

test "a misprint counts the probes that disagree, and inks each piece where it was set" {
  tab = open_tab("/")
  type_in(tab, "lobstersnubs1a11comet")
  tab.click("Print")
  expect tab.texts(css(".deck"))
    == ["The editor has fainted. 3 probes disagree with this, in columns 8, 12 and 16."]
  edges = List.filled_by(7, at => {
    tab.attribute(css(".headline > svg:nth-child(3) > svg:nth-child({at + 1})"), "x")
  })

  expect edges == ["0", "20", "40", "100", "160", "240", "280"]
}

test "a misprint with the right words names the columns that disagree" {
  tab = open_tab("/?edition=morning&story=2")
  type_in(tab, "2newt32pawns1the1sea")
  tab.click("Print")
  expect headline(tab) == ["NEWT", "PAWNS", "THE SEA"]
  expect tab.texts(css(".deck"))
    == ["The editor has fainted. 3 probes disagree with this, in columns 3, 6 and 14."]
}

// A browser prints a background as solid white, even if it's clear on the screen. `hover` fails if
// its target is covered.
test "on paper, nothing lies over the picture or the words" {
  tab = open_tab("/")
  solve_first_story(tab)
  tab.click("Print")
  tab.set_printing(true)
  expect tab.texts(css(".engraving span")) == ["🦞"]
  top = [".nameplate", ".folio span:first-child", ".inked:first-child", ".deck"]
  body = [".engraving span", "figcaption", ".byline", ".report p:last-child", ".advertisement"]
  for part in top[..] + body { tab.hover(css(".paper {part}")) }
}
