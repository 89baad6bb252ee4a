import test_tabs { css, open_tab }
import ./player { headline, solve_first_story, type_in }

with test_tabs

test "a headline is kept once, however often it's printed, and can be read from another story" {
  tab = open_tab("/")
  solve_first_story(tab)
  for button in ["Print", "Put it down", "Print", "Next story"] { tab.click(button) }
  tab.reload()
  tab.click("Back issues")
  expect tab.texts(css(".clipping b")) == ["LOBSTER SNUBS A COMET"]
  tab.click(css(".clipping"))
  expect headline(tab) == ["LOBSTER", "SNUBS A", "COMET"]
  expect tab.has_text(css(".folio"), "Morning edition, No. 1") and not tab.is_visible("Next story")
  tab.click("Copy puzzle link")
  expect tab.copied()?.ends_with("/?edition=morning&story=1") == true
}

test "a misprint isn't kept" {
  tab = open_tab("/")
  type_in(tab, "bolstersnubs1a1comet1")
  for button in ["Print", "Put it down", "Back issues"] { tab.click(button) }
  expect tab.count(css(".clipping")) == 0
    and tab.screen().contains("Nothing has gone to press yet.")
}
