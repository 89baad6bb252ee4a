// Recovering from a crash.
//
// A killed browser may lose a minute of its stored texts, but not its files. So each text is copied
// to a file, and the time of that copy is stored in both. If the file's time is the later one, a
// crash has taken the text back.
//
// Stet's `:unsent` area also outlasts a crash. But moving there would need a second copy of the
// lists in the same 5 MB, and would hide the work of a tab that's still running an earlier release.
import browser
import json { Json }
import ./filed { Filed, entry_for, lay_over }

// A change that was made before the backup had been checked. `over` is what the page was showing
// for the entry's story.
data EarlyChange<T: Filed + Copy + Equal + Owned> { entry: T, over: T? }

// `on.recover` is given the list to save in place of the one that a crash took back.
pub helper of_list<T: Filed + Json + Copy + Equal + Owned>(key: Str, on.recover: List<T>) {
  pub var is_unchecked = true
  var early_changes = List<EarlyChange<T>>()
  var needs_copy = false

  task check_and_keep {
    match await check(key) {
      :ahead(text) => if json.try_decode<List<T>>(text) is some(entries) {
        on.recover(replay(@early_changes, entries))
      }
      :behind => @needs_copy = true
      :same | :unknown => {}
    }

    @is_unchecked = false
    @early_changes.clear()
    loop {
      await until @needs_copy
      @needs_copy = false
      await write(key)
    }
  }

  // The entry is about to be saved in the list that's showing.
  pub fn remember(entry: T, showing: [T]) {
    @early_changes.push(EarlyChange { entry, over: entry_for(showing, entry.story()) })
  }

  pub fn renew() { @needs_copy = true }
}

// An early change gives way to the work on its story that the crash had hidden.
fn replay<T: Filed + Copy + Equal + Owned>(
  changes: [EarlyChange<T>],
  take entries: List<T>,
) -> List<T> {
  for change in changes {
    if change.over == entry_for(entries, change.entry.story()) {
      entries = lay_over(entries, [change.entry])
    }
  }

  entries
}

// How a backup compares with the stored text.
type Finding = same | behind | ahead(Text) | unknown

fn backup_key(key: Str) -> Text { "backup/{key}" }

fn stored_time(key: Str) -> Int { Storage.get(:local, backup_key(key))?.to_int() else 0 }

fn write(key: Str) {
  text = Storage.get(:local, key) else return

  // A clock that has been set back mustn't make this copy look older than the last.
  time = max(Clock.now().ms(), stored_time(key) + 1)

  // A file whose time isn't stored would look like a crash, and could undo later work.
  if not Storage.set(:local, backup_key(key), "{time}") { return }

  // If this fails, the text is still saved, and the next change tries again.
  _ = await Storage.set_file(backup_key(key), File(["{time}\n", text], key))
}

fn check(key: Str) -> Finding {
  file = match await Storage.get_file(backup_key(key)) {
    :found(file) => file
    :missing => return :behind
    :failed(_) => return :unknown
  }

  contents = await Files.read_text(file) else return :unknown
  (time, some(text)) = contents.cut('\n') else return :unknown
  if (time.to_int() else return :unknown) > stored_time(key) { return :ahead(text) }
  if Storage.get(:local, key) == text { :same } else { :behind }
}
