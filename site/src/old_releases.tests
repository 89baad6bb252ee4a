// What an earlier release saved is still there, even while a tab is running that release.
import test_tabs { css, open_blank_tab, open_tab, wait }
import ./player { WorkShown, choose_edition, note, notes_shown, set_count, type_in, work_shown }
import ./samples { drafts_with_one_l }

with test_tabs

test "a draft that the first release saved still has its pieces in place" {
  tab = open_blank_tab()
  moves = `[{"id":{"row":2,"index":1},"start":4},{"id":{"row":1,"index":7},"start":0}]`
  tab.store(:local, "drafts", `[{"id":{"edition":"evening","number":1},"moves":` + moves + `}]`)
  tab.visit("/")
  expect set_count(tab) == 2 and tab.is_visible("E in line 3, columns 5–6")
  expect tab.is_visible("4-unit space in line 2, columns 1–4")
}

test "the places that an earlier release kept among its drafts are still the player's" {
  tab = open_blank_tab()
  evening = `{"id":{"edition":"evening","number":4},"moves":[]}`
  morning = `{"id":{"edition":"morning","number":2},"moves":[]}`
  tab.store(:local, "drafts", "[{evening},{morning}]")
  tab.visit("/")
  expect tab.address() == "/?edition=morning&story=2"
  for button in ["Hint", "Set it"] { tab.click(button) }
  tab.reload()
  choose_edition(tab, "Evening")
  expect tab.address() == "/?edition=evening&story=4"
}

test "what an earlier release saved is all there, and stays gone once it's cleared" {
  set_time_limit(120s)
  tab = open_blank_tab()
  (first, second) = (`{"edition":"morning","number":1}`, `{"edition":"morning","number":2}`)
  moves = [
    `{"id":{"row":0,"index":0},"start":6}`,
    `{"id":{"row":0,"index":1},"start":3}`,
    `{"id":{"row":0,"index":2},"start":12}`,
    `{"id":{"row":0,"index":3},"start":8}`,
    `{"id":{"row":0,"index":5},"start":0}`,
  ].join(",")
  notes = `[{"at":{"row":1,"column":14},"faces":["S"]}]`
  tab.store(:local, "drafts", `[{"id":` + second + `,"moves":[` + moves + `]}]`)
  tab.store(:local, "notes", `[{"id":` + second + `,"notes":` + notes + `}]`)
  tab.store(:local, "clippings", `[{"id":` + first + `,"headline":"LOBSTER SNUBS A COMET"}]`)
  tab.store(:local, "places", `[{"edition":"evening","number":4},` + "{first},{second}]")
  tab.visit("/")
  expect tab.address() == "/?edition=morning&story=2" and set_count(tab) == 5
  expect notes_shown(tab) == ["Note in line 2, column 15: S"]
  tab.click("Back issues")
  expect tab.texts(css(".clipping")) == ["LOBSTER SNUBS A COMET Morning edition, No. 1"]
  for button in ["Close", "Clear", "Clear"] { tab.click(button) }
  tab.reload()
  wait(1s)
  expect tab.address() == "/?edition=morning&story=2" and work_shown(tab).is_empty()
  choose_edition(tab, "Evening")
  expect tab.address() == "/?edition=evening&story=4"
}

test "a move in a tab that's running an earlier release keeps the notes" {
  tab = open_tab("/")
  note(tab, 1, 7, "b")
  moves = `[{"id":{"row":0,"index":0},"start":0}]`
  tab.store(:local, "drafts", `[{"id":{"edition":"morning","number":2},"moves":` + moves + `}]`)
  tab.reload()
  expect notes_shown(tab) == ["Note in line 1, column 7: B"]
}

test "with no crash, a move in a tab that's running an earlier release is never taken back" {
  tab = open_tab("/")
  type_in(tab, "lob")
  wait(5s)
  tab.store(:local, "drafts", drafts_with_one_l)
  tab.reload()
  wait(1s)
  expect work_shown(tab) == WorkShown { pieces: ["L in line 1, columns 1–2"], notes: [] }
}
