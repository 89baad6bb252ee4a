// Saved work and links that several page tests start from.
import test_tabs { BrowserTab, open_tab }
import ./player { note, type_in }

pub const first_story = "/?edition=morning&story=1"

// What's stored under "drafts" once just the L has been set in the first story.
pub const drafts_with_one_l =
  `[{"id":{"edition":"morning","number":1},"moves":[{"id":{"row":0,"index":2},"start":0}]}]`

// It has LOB, and a note of B or S in line 2 at column 9.
pub const lob_work = "60130000000000000000000000000003000000000028eb024e"
pub const lob_link = "{first_story}&work={lob_work}"

pub const lob: List<Text> = [
  "L in line 1, columns 1–2",
  "O in line 1, columns 3–5",
  "B in line 1, columns 6–7",
]

// This player has a piece and a note of their own, and has just opened `lob_link`.
pub fn open_over_own_work() -> BrowserTab {
  tab = open_tab("/")
  type_in(tab, "r")
  note(tab, 3, 9, "m")
  tab.visit(lob_link)
  tab
}
