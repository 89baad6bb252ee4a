// Makes a story and its puzzle. The same edition and number always give the same one.
//
// Links, drafts and back issues find a story by those alone. So a change to the words or the
// generator would change what they open, which published.tests is there to catch.
import json { Json }
import random { Rng }
import ../rules/pieces { Line }
import ../rules/probing { choose_probes }
import ../rules/puzzle { Puzzle }
import ../rules/shorthand { is_story_sized }
import ../rules/solution { can_be_deduced }
import ./cipher { encipher }
import ./typesetting { typeset }
import ./words { Deed, Subject }

pub table Edition | title: Str   | level: Str | line_count: Int | width: Int | fewest_probes: Int {
  morning         | "Morning"    | "Gentle"   | 3               | 16         | 7
  evening         | "Evening"    | "Tricky"   | 4               | 20         | 0
  late            | "Late Final" | "Tough"    | 5               | 24         | 0
  cipher          | "Cipher"     | "No words" | 4               | 20         | 0
}

pub type StoryNumber = Int where it >= 1
pub data StoryId { edition: Edition, number: StoryNumber }
StoryId is Json

pub data Event { adjective: Text?, subject: Subject, deed: Deed, object: Text, sequel: Text? }

// The puzzle's lines are the headline's, except that the Cipher edition has them in code.
pub data Story { event: Event, headline: List<Line>, puzzle: Puzzle }

pub fn read_story_number(text: Str) -> StoryNumber? { StoryNumber.of(try text.to_int()) }

pub fn StoryId.rng(self) -> Rng { random.stream(@number, Int(@edition)) }

pub fn StoryId.plus(self, stories: Int) -> StoryId? {
  StoryId { edition: @edition, number: try StoryNumber.of(try @number.checked_add(stories)) }
}

// Many sentences don't fit the frame, so this tries one after another.
pub fn write_story(id: StoryId) -> Story {
  // Nobody is given a puzzle that needs a guess.
  claim can_be_deduced(result.puzzle.lines, result.puzzle.width, result.puzzle.probes)
  claim id.edition == :cipher or result.headline == result.puzzle.lines

  // So any work on it can go in a link.
  claim is_story_sized(result.puzzle)

  var rng = id.rng()
  loop {
    if attempt(id.edition, edit rng) is some(story) { return story }
  }
}

fn attempt(edition: Edition, edit rng: Rng) -> Story? {
  event = invent_event(edit rng)
  sentence = word_headline(event, edition, edit rng)
  headline = try typeset(sentence, edition.line_count, edition.width, edit rng)
  lines = if edition == :cipher { encipher(headline, edit rng) } else { headline }
  probes = try choose_probes(lines, edition.width, edition.fewest_probes, edit rng)
  Story { event, puzzle: try Puzzle.checked(lines, edition.width, probes), headline }
}

fn word_headline(event: Event, edition: Edition, edit rng: Rng) -> Text {
  // Without an outcry in front, only the longest words could fill five lines.
  opening = if edition == :late { "{pick(words.outcries, edit rng)} " } else { "" }
  ending = if rng.chance(0.3) { "!" } else { "" }
  "{opening}{event.sentence(event.deed.present)}{ending}"
}

fn invent_event(edit rng: Rng) -> Event {
  Event {
    adjective: if rng.chance(0.7) { pick(words.adjectives, edit rng) } else { none },
    subject: pick(words.subjects, edit rng),
    deed: pick(words.deeds, edit rng),
    object: pick(words.objects, edit rng),
    sequel: if rng.chance(0.6) { pick(words.sequels, edit rng) } else { none },
  }
}

pub fn Event.sentence(self, verb: Str) -> Text {
  parts: List<Text?> = [@adjective, @subject.noun, Text(verb), @object, @sequel]
  parts.filter_map(part => part).join(" ")
}

pub fn pick<T: Copy>(choices: [T], edit rng: Rng) -> T {
  rng.choice(choices) else panic("there's nothing to pick from")
}
