// Links, drafts and back issues hold only an edition and a number, so a story must never change.
// These record the stories as they were published. If one fails, mend the code and not the record.
import codec
import sha256 { sha256 }
import ../rules/frame { Frame }
import ../rules/pieces { Line }
import ./article { write_article }
import ./story { Edition, StoryId, StoryNumber, write_story }
import ./words

// Writes lines as `spell` reads them, with a digit for each space.
fn symbols(lines: [Line]) -> Text {
  lines
    .map(
      line => line
        .map(piece => if piece.is_space() { "{piece.width}" } else { "{piece.face}" })
        .join("")
    )
    .join("/")
}

fn listed(numbers: [Int]) -> Text { numbers.map(number => "{number}").join(" ") }

fn puzzle_of(edition: Edition, number: StoryNumber) -> Text {
  puzzle = write_story(StoryId { edition, number }).puzzle
  "{symbols(puzzle.lines)}, {puzzle.width} wide, probed at {listed(puzzle.probes)}"
}

test puzzle_of {
  :morning, 1 => "LOBSTER/SNUBS1A/1COMET1, 16 wide, probed at 3 6 7 8 10 11 15"
  :evening, 1 => "2MOODY2/4PUFFIN3/WEDS2THE/3OPERA!3, 20 wide, probed at 1 4 7 12 13 15 19"
  :late, 1    => "2FURY4AS2/4NERVOUS1/1TOAD2BITES1/TOWN2HALL/3FOR4FUN1, 24 wide, probed at 2 4 8 10 12 16 18 20 21 22"
  :cipher, 1  => "2TASBPD4/1JQDZ!YPF/1SRP3FPX2/TO1LRQKP1, 20 wide, probed at 0 2 7 8 10 12 13 16 17"
}

// All that a story shows. A draft names a piece by its place in the tray, so that's here too.
fn transcript(id: StoryId) -> Text {
  story = write_story(id)
  puzzle = story.puzzle
  trays = Frame.spilled(puzzle.lines, puzzle.width).rows.map(row => row.pieces)
  article = write_article(id, story.event)
  [
    symbols(story.headline),
    symbols(puzzle.lines),
    symbols(trays),
    listed([puzzle.width] + puzzle.probes),
    article.deck,
    article.byline,
    article.paragraphs.join("\n"),
    article.caption,
    article.weather,
    article.advertisement,
    article.correction,
  ].join("\n")
}

fn digest(texts: [Text]) -> Text { codec.hex(sha256(texts.join("\n"))[..8]) }

fn first_25_stories(edition: Edition) -> Text {
  digest(List.filled_by(25, at => transcript(StoryId { edition, number: at + 1 })))
}

test "the first 25 stories of each edition are as they were published" {
  set_time_limit(120s)
  expect first_25_stories(:morning) == "51652eada77cdb53"
  expect first_25_stories(:evening) == "353e85ee3230d84b"
  expect first_25_stories(:late) == "0a465c2d320a210a"
  expect first_25_stories(:cipher) == "3e553e19ad7327f0"
}

// A rare word may be in none of the stories above, and yet be in someone's back issues.
fn vocabulary() -> Text {
  digest(
    [
      words.outcries,
      words.adjectives,
      words.subjects.map(subject => "{subject.noun}/{subject.picture}"),
      words.deeds.map(deed => "{deed.present}/{deed.past}"),
      words.objects,
      words.sequels,
    ].map(list => list.join(","))
  )
}

expect vocabulary() == "e88c9ced4d024cff"
