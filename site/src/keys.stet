// What the keys and the toolbar's buttons do.
import widgets/shortcuts { Command }
import ./carry
import ./cursor
import ./game
import ./hand
import ./pencil
import ./rules/pieces { Piece, spell }

pub type Order =
  | left
  | right
  | up
  | down
  | backspace
  | delete
  | let_go
  | pencil
  | undo
  | redo
  | clear

pub const commands: List<Command<Order>> = [
  Command { id: :left, label: "Move the cursor or the held piece left", keys: "left" },
  Command { id: :right, label: "Move it right", keys: "right" },
  Command { id: :up, label: "Go up a line", keys: "up" },
  Command { id: :down, label: "Go down a line", keys: "down" },
  Command {
    id: :backspace,
    label: "Put back the held piece, or the one before the cursor",
    keys: "backspace",
  },
  Command { id: :delete, label: "Put back the one after the cursor", keys: "delete" },
  Command { id: :let_go, label: "Let go of a piece or the pencil", keys: "escape" },
  Command { id: :pencil, label: "Turn the pencil on or off", keys: "." },
  Command { id: :undo, label: "Undo", keys: "mod+z" },
  Command { id: :redo, label: "Redo", keys: "mod+shift+z" },
]

var listener = shortcuts.Listener()

pub fn press(event: KeyEvent) {
  if event.in_text_field { return }
  if @listener.press(event, commands) is some(order) {
    if order == :pencil and event.repeat { return }

    // If the focus stayed on the editions, they would take the arrows from the pencil.
    if order == :pencil { Window.focus("chase") }
    run(order)
  } else if typed_piece(event) is some(piece) {
    event.prevent_default()
    carry.abandon()
    Window.focus("chase")
    if pencil.is_on { pencil.write(piece.face) } else { cursor.enter(piece) }
  }
}

fn typed_piece(event: KeyEvent) -> Piece? {
  if event.ctrl or event.meta or event.alt or event.repeat or event.key.size != 1 { return none }
  symbol = event.key.upper_ascii()
  if symbol[0] is 'A'..='Z' | '1'..='4' | '!' { spell(symbol).first() } else { none }
}

pub fn run(order: Order) {
  if carry.drag.is_pressed {
    carry.abandon()
    return
  }

  match (hand.held, order) {
    (some(_), :left) => hand.slide(-1)
    (some(_), :right) => hand.slide(1)
    (some(id), :backspace | :delete) => hand.put_back(id)
    else => run_empty_handed(order)
  }
}

fn run_empty_handed(order: Order) {
  hand.let_go()
  match order {
    :left => step(0, -1)
    :right => step(0, 1)
    :up => step(-1, 0)
    :down => step(1, 0)
    :backspace | :delete if pencil.is_on => pencil.rub_out()
    :backspace => cursor.backspace()
    :delete => cursor.delete()
    :let_go => pencil.turn_off()
    :pencil => pencil.toggle()
    :undo => game.undo_step()
    :redo => game.redo_step()
    :clear => {
      game.clear()
      cursor.reset()
    }
  }
}

fn step(down: Int, across: Int) {
  if pencil.is_on { pencil.step(down, across) } else { cursor.step(down, across) }
}
