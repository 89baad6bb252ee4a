// The rest of the front page, written to suit the headline.
import ./story { Event, StoryId, pick }

pub data Article {
  deck: Text,
  byline: Text,
  paragraphs: List<Text>,
  caption: Text,
  weather: Text,
  advertisement: Text,
  correction: Text,
}

pub fn write_article(id: StoryId, event: Event) -> Article {
  var rng = id.rng()
  who = "the {event.subject.noun}"
  opening = "{pick(towns, edit rng)} — {what_happened(event)}, {pick(sources, edit rng)}."
  Article {
    deck: pick(decks(who, event.object), edit rng),
    byline: "By {pick(reporters, edit rng)}, our {event.subject.noun} correspondent",
    paragraphs: [
      opening,
      pick(statements(who, event.object), edit rng),
      pick(reactions(who, event.object), edit rng),
      pick(endings, edit rng),
    ],
    caption: "The {event.subject.noun}, {pick(captions, edit rng)}.",
    weather: pick(forecasts, edit rng),
    advertisement: pick(advertisements, edit rng),
    correction: pick(corrections, edit rng),
  }
}

fn what_happened(event: Event) -> Text {
  sentence = event.sentence(event.deed.past)
  "Yesterday {if "aeiou".has(sentence[0]) { "an" } else { "a" }} {sentence}"
}

fn decks(who: Str, object: Str) -> List<Text> {
  [
    "Experts saw it coming, they now recall",
    "“We have learned nothing,” vows council",
    "No comment so far from {object}",
    "Neighbors say {who} had always seemed so quiet",
    "Nation urged to remain calm, or at least seated",
    "Perfectly legal, say lawyers, after a long silence",
    "Markets rally, then ask why",
  ]
}

fn statements(who: Str, object: Str) -> List<Text> {
  [
    "“I regret nothing,” said {who}, before regretting several things at length.",
    "“Anyone who had seen {object} in that light would have done the same,” {who} told reporters.",
    "Reached at home, {who} denied everything, including being at home.",
    "In a statement, {who} asked for privacy, and for a larger photograph.",
    "“It began as a hobby,” {who} explained from the top of a wardrobe.",
  ]
}

fn reactions(who: Str, object: Str) -> List<Text> {
  [
    "A crowd of nearly four gathered outside. “First {object}, and then what?” demanded Mrs. Enid Platen, 82, who had come about the drains.",
    "Scientists are divided, mostly into two rooms. A committee on {object} has been formed, and has already resigned.",
    "The police have asked the public not to approach {who}, as it only encourages this sort of thing.",
    "“In my day we left {object} well alone,” said Colonel Bodkin, whose day was a Thursday in 1887.",
    "The Prime Minister called it a matter for {who}, and then hid behind a curtain until the question had gone.",
  ]
}

const towns: List<Text> = [
  "UPPER CASE", "LOWER CASE", "GREAT PRIMER", "MUCH KERNING", "PICA-ON-SEA",
]

const reporters: List<Text> = ["Etaoin Shrdlu", "Dot Leader", "Em Quad", "Sam Serif", "Miss Print"]

const sources: List<Text> = [
  "officials have wearily confirmed",
  "according to a man on a ladder",
  "this newspaper can reveal, having been told",
  "to the astonishment of almost everyone awake",
]

const endings: List<Text> = [
  "A commemorative tea towel is planned.",
  "Continued on page 9, against our advice.",
  "The inquiry is expected to outlive all concerned.",
  "Trains were unaffected, but were late out of respect.",
  "A musical opens in the spring.",
]

const captions: List<Text> = [
  "as described to our artist by telephone",
  "in happier times",
  "or the nearest thing in our files",
  "drawn from memory",
]

const forecasts: List<Text> = [
  "Rain, followed by opinions.",
  "Fog, as far as we can tell.",
  "Bright at first, like so many.",
  "Scattered hats by evening.",
  "Dark later, clearing by morning.",
]

const advertisements: List<Text> = [
  "Half a tandem. Owner has moved on.",
  "Homing pigeon. Eleventh time offered.",
  "Dr. Galley’s Tonic. Cures all ills caused by Dr. Galley’s Tonic.",
  "Large hole, hardly used. Buyer collects.",
  "Invisible ink, probably six bottles.",
  "Echo, good as new. Good as new.",
]

const corrections: List<Text> = [
  "Monday’s paper was meant for Wednesday. Please act surprised.",
  "The late Mr. Pell has asked us to say that he was merely delayed.",
  "In our cake recipe, for “gravel” read “sugar.” We apologize to the Guild of Dentists.",
  "Yesterday’s correction was wrong. The error stands.",
  "The bishop is 61, and not, as we reported, a lighthouse.",
]
