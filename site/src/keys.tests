import test_tabs { css, open_tab }
import ./player { choose_edition, click_column, coach, set_count, solve_first_story, type_in }

with test_tabs

test "the whole headline can be typed" {
  tab = open_tab("/")
  solve_first_story(tab)
  expect coach(tab) == "Every probe agrees. Roll the press!" and tab.count(css(".probe.met")) == 7
  tab.press("backspace")
  expect coach(tab) == "1 piece to set. 6 of 7 probes satisfied."
}

test "a piece that the line lacks, or that would stick out, is refused" {
  tab = open_tab("/")
  type_in(tab, "z")
  expect tab.is_visible("Line 1 has no Z.")
  for _ in 0..14 { tab.press("right") }
  type_in(tab, "r")
  expect tab.is_visible("The R would stick out of the frame.") and set_count(tab) == 0
}

test "typing a letter more often than the line has it moves one" {
  tab = open_tab("/")
  tab.press("down")
  type_in(tab, "sss")
  expect set_count(tab) == 2 and tab.is_visible("S in line 2, columns 5–6")
}

test "Backspace goes back over the end of a line, and Delete takes the piece ahead" {
  tab = open_tab("/")
  type_in(tab, "lobster")
  for key in ["backspace", "left", "delete"] { tab.press(key) }
  expect tab.is_visible("R in tray 1") and tab.is_visible("E in tray 1") and set_count(tab) == 5
}

test "a click in the frame puts the cursor there" {
  tab = open_tab("/")
  click_column(tab, 3, 8.0)
  type_in(tab, "m")
  expect tab.is_visible("M in line 3, columns 8–11")
}

test "the arrows slide a held piece, which hops over others and stops at the edge" {
  tab = open_tab("/")
  type_in(tab, "lo")
  tab.click("L in line 1, columns 1–2")
  tab.press("left")
  tab.press("right")
  expect tab.is_visible("L in line 1, columns 6–7") and tab.is_visible("O in line 1, columns 3–5")
  tab.click("R in tray 1")
  tab.press("left")
  expect tab.is_visible("R in line 1, columns 14–16")
}

test "typing over a line leaves what was just typed, though a letter comes twice" {
  tab = open_tab("/")
  tab.press("down")
  type_in(tab, each("snubs1a", "snub1as"))
  tab.press("up")
  type_in(tab, "snubs1a")
  expect set_count(tab) == 7 and tab.is_visible("S in line 2, columns 1–2")
}

test "Right changes edition while an edition's name has the focus, and leaves the cursor alone" {
  tab = open_tab("/")
  choose_edition(tab, "Late Final")
  tab.press("right")
  expect tab.address() == "/?edition=cipher&story=1" and tab.count(css(".cursor")) == 0
  expect coach(tab)
    == "This story came in code, so only the probes and the widths can help. The press will decode it."
}
