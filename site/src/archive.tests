import test_tabs { css, open_tab }
import ./player { headline, solve_first_story, type_in }

with test_tabs

test "a headline is kept once, however often it's printed, and can be read from another story" {
  tab = open_tab("/")
  solve_first_story(tab)
  for button in ["Print", "Put it down", "Print", "Next story"] { tab.click(button) }
  tab.reload()
  tab.click("Back issues")
  expect tab.texts(css(".clipping b")) == ["LOBSTER SNUBS A COMET"]
  tab.click(css(".clipping"))
  expect headline(tab) == ["LOBSTER", "SNUBS A", "COMET"]
  expect tab.has_text(css(".folio"), "Morning edition, No. 1") and not tab.is_visible("Next story")
  tab.click("Copy puzzle link")
  expect tab.copied()?.ends_with("/?edition=morning&story=1") == true
}

test "a misprint isn't kept" {
  tab = open_tab("/")
  type_in(tab, "bolstersnubs1a1comet1")
  for button in ["Print", "Put it down", "Back issues"] { tab.click(button) }
  expect tab.count(css(".clipping")) == 0
    and tab.screen().contains("Nothing has gone to press yet.")
}

test "a Cipher back issue is listed and reprinted in plain words, ahead of an older one" {
  set_time_limit(120s)
  tab = open_tab("/?edition=cipher&story=1")
  older = `[{"id":{"edition":"evening","number":1},"headline":"MOODY PUFFIN WEDS THE OPERA!"}]`
  tab.store(:local, "clippings", older)
  type_in(tab, "2tasbpd41jqdz!ypf1srp3fpx2to1lrqkp1")
  expect tab.count(css(".story-number.printed")) == 0
  for button in ["Print", "Put it down", "Back issues"] { tab.click(button) }
  expect tab.count(css(".story-number.printed")) == 1
  expect tab.texts(css(".clipping")) == [
    "BUTLER FORGIVES THE SEA BY PHONE Cipher edition, No. 1",
    "MOODY PUFFIN WEDS THE OPERA! Evening edition, No. 1",
  ]

  tab.click(css(".clipping b", text: "BUTLER FORGIVES THE SEA BY PHONE"))
  expect headline(tab) == ["BUTLER", "FORGIVES", "THE SEA", "BY PHONE"]
  tab.click("Put it down")
  tab.click(css(".clipping b", text: "MOODY PUFFIN WEDS THE OPERA!"))
  expect headline(tab) == ["MOODY", "PUFFIN", "WEDS THE", "OPERA!"]
}

test "each story of an edition is a back issue of its own, with its own link" {
  tab = open_tab("/?edition=evening&story=1")
  tab.store(:local, "clippings", `[{"id":{"edition":"evening","number":2},"headline":"OLD NEWS"}]`)
  type_in(tab, "2moody24puffin3weds2the3opera!3")
  expect tab.count(css(".story-number.printed")) == 0
  for button in ["Print", "Put it down", "Back issues"] { tab.click(button) }
  expect tab.texts(css(".clipping b")) == ["MOODY PUFFIN WEDS THE OPERA!", "OLD NEWS"]
  tab.click(css(".clipping b", text: "OLD NEWS"))
  tab.click("Copy puzzle link")
  expect tab.copied()?.ends_with("/?edition=evening&story=2") == true
}
