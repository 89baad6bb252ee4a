// Going from one story to another.
import router
import widgets/toasts
import ./archive
import ./carry
import ./cursor
import ./drafts
import ./game
import ./handover
import ./links
import ./news/story { StoryId }
import ./pencil
import ./places
import ./press

// So a reload, a bookmark or a copied address always gives the story that's showing.
tested claim links.story_in_address() == game.id

// This runs as the page opens, and when Back or Forward changes the address without a reload.
task follow_address {
  restart on router.url

  if router.arrival == :replaced { return }
  if links.is_broken() {
    toasts.show("That link doesn't name a story.", kind: :warning, duration: 10s)
  }

  // Opening the story drops the work from the address, so a reload doesn't bring it again.
  shorthand = links.shorthand_in_address()
  open(links.story_in_address() else game.id)
  if shorthand is some(text) { handover.offer(text) }
}

// A tab that the browser has put to sleep doesn't hear what others save.
task read_on_waking {
  loop {
    await Window.wait_for(["visibilitychange"])
    read_again()
  }
}

fn read_again() {
  archive.read_again()
  drafts.read_again()
  places.read_again()

  // The game would catch up after this event, but a link's work is compared with it before then.
  game.catch_up()
}

pub fn open(id: StoryId) {
  read_again()
  places.mark(id)
  links.show_in_address(id)
  handover.decline()
  if id == game.id { return }
  carry.abandon()
  cursor.reset()
  pencil.turn_off()
  press.put_down()
  game.open(id)
}

pub fn leaf(stories: Int) {
  open(game.id.plus(stories) else panic("only a story that exists is offered"))
}
