// What page tests do as a player, and read back. The first story is LOBSTER / SNUBS A / COMET.
import test_tabs { BrowserTab, css, open_blank_tab }
import ./news/story { StoryId, write_story }

pub fn open_on_phone(address: Str, browser: Str = "tab") -> BrowserTab {
  tab = open_blank_tab(browser: browser)
  tab.add_touch_screen()
  tab.resize(390, 800)
  tab.visit(address)
  tab
}

pub fn coach(tab: BrowserTab) -> Text { tab.texts(css(".coach")).join("") }

pub fn story_number(tab: BrowserTab) -> Text {
  "{tab.texts(css(".story-number")).join("")} {tab.value("Story number")}"
}

pub fn set_count(tab: BrowserTab) -> Int { tab.count(css(".set")) }

// The name of each piece in the frame, which says where it is, in reading order.
pub fn pieces_set(tab: BrowserTab) -> List<Text> {
  var names = List<Text>()
  for line in 0..line_count(tab) {
    for at in 1..=tab.count(css("#line-{line} .set")) {
      names.push(tab.name_of(css("#line-{line} .set:nth-child({at})")))
    }
  }

  names
}

fn line_count(tab: BrowserTab) -> Int { tab.count(css(".line")) }

fn column_count(tab: BrowserTab) -> Int { tab.count(css(".ruler span")) }

// A column's middle, as its line and the pixels across and down that. Lines and columns count from
// 1, as they do on the page.
fn find_column(tab: BrowserTab, line: Int, column: F64) -> (Text, F64, F64) {
  target = css("#line-{line - 1}")
  box = tab.bounding_box(target)
  (target, box.width * (column - 0.5) / F64(column_count(tab)), box.height / 2.0)
}

pub fn point_at_column(tab: BrowserTab, line: Int, column: F64) {
  (target, x, y) = find_column(tab, line, column)
  tab.point_at(target, x, y)
}

// `aside` is in pixels, to the right of the column's middle.
pub fn tap_column(tab: BrowserTab, line: Int, column: F64, aside: F64 = 0.0) {
  (target, x, y) = find_column(tab, line, column)
  tab.finger_down(target, x + aside, y)
  tab.finger_up()
}

pub fn click_column(tab: BrowserTab, line: Int, column: F64) {
  point_at_column(tab, line, column)
  tab.pointer_down()
  tab.pointer_up()
}

pub fn choose_edition(tab: BrowserTab, title: Str) { tab.click(css("[role=tab] b", text: title)) }

pub fn enter_story_number(tab: BrowserTab, text: Str) {
  tab.type("Story number", text)
  tab.press("enter")
}

pub fn type_in(tab: BrowserTab, symbols: Str) {
  for symbol in symbols.chars { tab.press("{symbol}") }
}

pub fn solve_first_story(tab: BrowserTab) { type_in(tab, "lobstersnubs1a1comet1") }

// What to type to solve a story.
pub fn symbols_for(id: StoryId) -> Text {
  pieces = write_story(id).puzzle.lines.flat_map(line => line)
  symbols = pieces.map(piece => if piece.is_space() { "{piece.width}" } else { "{piece.face}" })
  symbols.join("").lower_ascii()
}

pub fn headline(tab: BrowserTab) -> List<Text> {
  List.filled_by(
    tab.count(css(".headline > svg")),
    at => tab.name_of(css(".headline > svg:nth-child({at + 1})")),
  )
}

// The name of each note that shows, in reading order.
pub fn notes_shown(tab: BrowserTab) -> List<Text> {
  var names = List<Text>()
  for line in 0..line_count(tab) {
    for at in 1..=tab.count(css("#line-{line} .note")) {
      names.push(tab.name_of(css("#line-{line} .note:nth-of-type({at})")))
    }
  }

  names
}

// Types faces at a crossing with the pencil, which it turns on and then off again.
pub fn note(tab: BrowserTab, line: Int, column: Int, symbols: Str) {
  tab.press(".")
  probes = tab.texts(css(".ruler .probed"))
  probe = probes.find("{column}") else panic("no probe is there")
  for _ in 1..line_count(tab) { tab.press("up") }
  for _ in 1..probes.size { tab.press("left") }
  for _ in 1..line { tab.press("down") }
  for _ in 0..probe { tab.press("right") }
  type_in(tab, symbols)
  tab.press(".")
}

// The names of the faces that the pencil offers.
pub fn faces_on_offer(tab: BrowserTab) -> List<Text> {
  List.filled_by(
    tab.count(css(".offer")),
    at => tab.name_of(css(".offer:nth-of-type({at + 1}) input")),
  )
}

// Sets pieces side by side from this line and column.
pub fn set_at(tab: BrowserTab, line: Int, column: Int, symbols: Str) {
  for _ in 1..line_count(tab) { tab.press("up") }
  for _ in 0..column_count(tab) { tab.press("left") }
  for _ in 1..line { tab.press("down") }
  for _ in 1..column { tab.press("right") }
  type_in(tab, symbols)
}

// The link that Copy my work gives, without the host, which is different in each test browser.
pub fn copy_my_work(tab: BrowserTab) -> Text {
  tab.click("Copy my work")
  copied_link(tab)
}

pub fn copied_link(tab: BrowserTab) -> Text {
  link = tab.copied() else panic("nothing was copied")
  link.cut_text("page.test").1 else panic("the link leads to another site")
}

pub data WorkShown { pieces: List<Text>, notes: List<Text> }

pub fn WorkShown.is_empty(self) -> Bool { @pieces.is_empty() and @notes.is_empty() }

pub fn work_shown(tab: BrowserTab) -> WorkShown {
  WorkShown { pieces: pieces_set(tab), notes: notes_shown(tab) }
}

pub fn texts_stored(tab: BrowserTab) -> Map<Text, Text?> {
  Map.of(tab.stored_keys(:local), key => (key, tab.stored(:local, key)))
}

pub type Turn = hint | note | undo | redo | clear | leaf | reload

pub fn take_turn(tab: BrowserTab, turn: Turn) {
  match turn {
    :hint => for button in ["Hint", "Set it"] { tab.click(button) }
    :note => type_in(tab, ".o.")
    :undo => tab.press("ctrl+z")
    :redo => tab.press("ctrl+shift+z")
    :clear => if tab.is_enabled("Clear") { tab.click("Clear") }
    :leaf => for button in ["Later story", "Earlier story"] { tab.click(button) }
    :reload => tab.reload()
  }
}
