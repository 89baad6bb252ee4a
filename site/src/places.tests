import random { Rng }
import test_tabs { BrowserTab, css, open_tab }
import ./news/story { Edition, StoryId, pick }
import ./player { choose_edition, set_count }

test "leafing uses no room, and printed stories stay in the order that they were touched" {
  late = StoryId { edition: :late, number: 7 }
  printed = Set.of([3, 5].map(number => StoryId { edition: :morning, number }))
  var visited: List<StoryId> = [late]
  for number in reverse 1..=200 {
    extend(edit visited, StoryId { edition: :morning, number }, printed)
  }

  expect visited.map(id => Int(id.number)) == [7, 5, 3, 1]
}

test "a tab that slept learns of another's place and back issue when it's shown" with test_tabs {
  tab = open_tab("/")
  tab.hide()
  tab.store(:local, "places", `[{"edition":"evening","number":4}]`, is_heard: false)
  clippings = `[{"id":{"edition":"morning","number":1},"headline":"OLD NEWS"}]`
  tab.store(:local, "clippings", clippings, is_heard: false)
  tab.show()
  expect tab.count(css(".story-number.printed")) == 1
  choose_edition(tab, "Evening")
  expect tab.address() == "/?edition=evening&story=4"
}

// Two tabs wander among the stories, and are compared with a plain record of what the player did.
type Step = link | broken_link | bare_address | reload | leaf | edition | set_piece

fn address_of(id: StoryId) -> Text { "/?edition={id.edition.name}&story={id.number}" }

// Takes a step, and returns the story that should then be showing. `visited` has each story that
// was opened or worked on, in order.
fn take_step(
  tab: BrowserTab,
  step: Step,
  showing: StoryId,
  visited: [StoryId],
  edit rng: Rng,
) -> StoryId {
  match step {
    :link => {
      linked = StoryId {
        edition: pick([Edition.morning, :evening], edit rng),
        number: 1 + rng.below(4),
      }

      tab.visit(address_of(linked))
      linked
    }
    :broken_link | :bare_address => {
      tab.visit(if step == :broken_link { "/?edition=late" } else { "/" })
      visited[visited.size - 1]
    }
    :reload => {
      tab.reload()
      showing
    }
    :leaf => {
      is_back = showing.number > 2
      tab.click(if is_back { "Earlier story" } else { "Later story" })
      StoryId { ..showing, number: showing.number + (if is_back { -1 } else { 1 }) }
    }
    :edition => {
      edition = if showing.edition == :morning { Edition.evening } else { :morning }
      choose_edition(tab, edition.title)
      visited.last_where(id => id.edition == edition) else StoryId { edition, number: 1 }
    }
    :set_piece => {
      for button in ["Hint", "Set it"] { tab.click(button) }
      showing
    }
  }
}

test "each tab shows the story and the pieces that it should, however it got there" with test_tabs {
  set_time_limit(5m)
  var rng = random.new(each(1, 2, 3))
  first = StoryId { edition: :morning, number: 1 }
  tabs = [open_tab("/"), open_tab("/")]
  var showing = [first, first], visited: List<StoryId> = [first], worked_on = List<StoryId>()
  for _ in 0..40 {
    (at, step) = (rng.below(2), pick(Step.all, edit rng))
    showing[at] = take_step(tabs[at], step, showing[at], visited, edit rng)
    visited.push(showing[at])
    if step == :set_piece { worked_on.push(showing[at]) }
    for each_at, tab in tabs {
      expect tab.address() == address_of(showing[each_at])
      expect set_count(tab) == worked_on.count(id => id == showing[each_at])
    }
  }
}
