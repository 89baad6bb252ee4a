// The open story's number, which can be typed over to go to another of its edition.
import browser
import ../archive
import ../desk
import ../game
import ../news/story { StoryId, read_story_number }

pub view StoryNumberField() {
  // What's in the field, while it's being changed.
  var typed: Text? = none
  var is_refused = false
  live current = "{game.id.number}"
  live shown = @typed else @current

  fn cancel() {
    @typed = none
    @is_refused = false
  }

  fn leave() {
    cancel()
    Window.focus("chase")
  }

  fn submit() {
    number = read_story_number(@shown.trim()) else {
      @is_refused = true
      select_all()
      return
    }

    desk.open(StoryId { ..game.id, number })
    leave()
  }

  <form on.submit={submit()}>
    <label class="story-number" class.printed={archive.printed.has(game.id)}>
      "No."
      // It doesn't ask for a phone's number pad, since an iPhone's has no Enter.
      <input
        id="story-number"
        aria-label="Story number"
        aria-invalid={@is_refused}
        enterkeyhint="go"
        autocomplete="off"
        style.--digits={@current.size}
        value={@shown}
        on.input={
          @typed = value
          @is_refused = false
        }
        on.focus={select_all()}
        on.blur={cancel()}
        on.keydown.escape={leave()}
      />
    </label>
    // On a phone, a toast would be behind the keyboard.
    if @is_refused {
      <p role="alert">"Type a whole number from 1 to {Int.max_value()}."</p>
    }
  </form>
}

fn select_all() { document.element("input#story-number").select() }
