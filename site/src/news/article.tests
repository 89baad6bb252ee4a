import ./words { Deed, Subject }

test "the article tells the headline's story in the past tense" {
  owl = Event {
    adjective: none,
    subject: Subject { noun: "owl", picture: "🦉" },
    deed: Deed { present: "eats", past: "ate" },
    object: "the moon",
    sequel: "at dawn",
  }

  expect what_happened(Event { ..owl, adjective: "shy", sequel: none })
    == "Yesterday a shy owl ate the moon"
  article = write_article(StoryId { edition: :morning, number: 1 }, owl)
  expect article.paragraphs[0].contains("Yesterday an owl ate the moon at dawn, ")
}
