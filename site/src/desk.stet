// Going from one story to another.
import ./carry
import ./cursor
import ./game
import ./links
import ./news/story { StoryId }
import ./press

pub fn open(id: StoryId) {
  carry.abandon()
  cursor.reset()
  press.put_down()
  game.open(id)
  links.show_in_address(id)
}

pub fn leaf(stories: Int) {
  open(game.id.plus(stories) else panic("only a story that exists is offered"))
}
