// Going from one story to another.
import ./carry
import ./cursor
import ./game
import ./links
import ./news/story { StoryId }
import ./press

// So a reload, a bookmark or a copied address always gives the story that's showing.
tested claim links.story_in_address() == game.id

pub fn open(id: StoryId) {
  carry.abandon()
  cursor.reset()
  press.put_down()
  game.open(id)
  links.show_in_address(id)
}

pub fn leaf(stories: Int) {
  open(game.id.plus(stories) else panic("only a story that exists is offered"))
}
