import test_tabs { BrowserTab, css, open_tab, role, wait }
import ../player { coach, faces_on_offer, open_on_phone, tap_column }

with test_tabs

// The page doesn't scroll, and each part is under the one before, so none covers another.
fn expect_all_to_show(tab: BrowserTab) {
  expect tab.bounding_box(css(".shop")).height == 800.0
  expect not tab.overflows_horizontally(css("html"))
  var bottom = 0.0
  for box in tab.bounding_boxes(css("header, .probes, .chase, .picker, .trays, .coach, .toolbar")) {
    expect box.y >= bottom - 0.01 and box.x >= 0.0 and box.x + box.width <= 390.0
    bottom = box.y + box.height
  }

  expect bottom <= 800.0
}

test "on a phone, five faces can be ticked and read, and a hint covers nothing" {
  set_time_limit(120s)
  tab = open_on_phone("/?edition=late&story=7")
  tab.tap("Pencil")
  tap_column(tab, 4, 21.0)
  expect tab.is_visible(role(:group, "Faces to note in line 4, column 23"))
  expect faces_on_offer(tab) == ["N", "S", "space"]
  tap_column(tab, 4, 16.0)
  expect faces_on_offer(tab) == ["A", "E", "H", "S", "space"]
  for face in faces_on_offer(tab) { tab.tap(role(:checkbox, face)) }

  // Each face has at least 10 pixels to itself, inside its line and on its probe.
  line = tab.bounding_box(css("#line-3"))
  probe = tab.bounding_box(css(".ruler span", text: "16"))
  faces = tab.bounding_boxes(css(".note .face"))
  var bottom = line.y
  for face in faces {
    expect face.y >= bottom - 0.1 and face.height >= 10.0 and (face.x - probe.x).abs() < 1.0
    bottom = face.y + face.height
  }

  expect faces.size == 5 and bottom <= line.y + line.height + 0.1
  tab.tap("Hint")
  expect coach(tab).ends_with("allow only the 4-unit space, in columns 1–4.")
  expect_all_to_show(tab)

  // The widest button is the one that a wrong note gets.
  for face in ["A", "E", "H", "S"] { tab.tap(role(:checkbox, face)) }
  tab.tap("Hint")
  expect tab.is_visible("Rub it out") and not tab.overflows_horizontally(css(".toolbar"))
  expect_all_to_show(tab)
  tab.resize(340, 700)
  expect not tab.overflows_horizontally(css("html"))
}

test "the longest kind of hint fits a phone in Late Final" {
  set_time_limit(120s)
  tab = open_on_phone("/?edition=late&story=21")
  for button in ["Pencil", "Hint"] { tab.tap(button) }
  for _ in 0..3 {
    for button in ["Set it", "Hint"] { tab.tap(button) }
  }

  expect coach(tab).contains("-unit spaces, and one is columns")
  expect_all_to_show(tab)
}

test "every edition fits a phone through its first hints, and the pencil doesn't move the frame" {
  set_time_limit(5m)
  edition = each("morning", "evening", "late", "cipher")
  tab = open_on_phone("/?edition={edition}&story=1")
  frame = tab.bounding_box(css(".chase"))
  for _ in 0..4 {
    for button in ["Hint", "Pencil", "Set it"] {
      tab.tap(button)
      expect_all_to_show(tab)
      expect (tab.bounding_box(css(".chase")).y - frame.y).abs() < 0.5
    }
  }
}

// The trays grow under the finger as the pencil goes off.
test "a finger can drag a piece from its tray while the pencil is on" {
  tab = open_on_phone("/")
  tab.tap("Pencil")
  tab.finger_down("L in tray 1", 10.0, 10.0)
  for y in [40.0, 10.0] { tab.finger_move(css("#line-0"), 10.0, y) }
  tab.finger_up()
  expect tab.is_visible("L in line 1, columns 1–2") and faces_on_offer(tab).is_empty()
}

test "on a phone, Copy my work shows, and leaves the pencil on and the hint in sight" {
  set_time_limit(120s)
  tab = open_on_phone("/?edition=late&story=7")
  tab.press("4")
  for button in ["Pencil", "Hint"] { tab.tap(button) }
  expect_all_to_show(tab)
  buttons = tab.bounding_boxes(css(".toolbar button"))
  expect buttons.size == 7
  for box in buttons {
    expect box.width >= 40.0 and box.x >= 0.0 and box.x + box.width <= 390.0
  }

  hint = coach(tab)
  tab.tap("Copy my work")
  wait(1s)
  expect tab.is_visible("Copied. The link has your pieces and notes.")
  expect tab.attribute("Pencil", "aria-pressed") == "true"
  expect coach(tab) == hint and tab.is_visible("Set it")
  expect_all_to_show(tab)
  toast = tab.bounding_box(css(".toast"))
  expect toast.y >= 0.0 and not toast.overlaps(tab.bounding_box(css("main")))
}

test "on a laptop, a toast covers none of the buttons" {
  tab = open_tab("/")
  tab.resize(1280, 800)
  tab.press("z")
  wait(1s)
  expect not tab.bounding_box(css(".toast")).overlaps(tab.bounding_box(css(".toolbar")))
}
