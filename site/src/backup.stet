// A killed browser may lose a minute of its stored texts, but not its files. So each text is copied
// to a file, and the time of that copy is stored in both. If the file's time is the later one, a
// crash has taken the text back.

import browser

// How a backup compares with the stored text.
pub type Finding = same | behind | ahead(Text) | unknown

fn backup_key(key: Str) -> Text { "backup/{key}" }

fn stored_time(key: Str) -> Int { Storage.get(:local, backup_key(key))?.to_int() else 0 }

pub fn write(key: Str) {
  text = Storage.get(:local, key) else return

  // A clock that has been set back mustn't make this copy look older than the last.
  time = max(Clock.now().ms(), stored_time(key) + 1)

  // A file whose time isn't stored would look like a crash, and could undo later work.
  if not Storage.set(:local, backup_key(key), "{time}") { return }

  // If this fails, the text is still saved, and the next change tries again.
  _ = await Storage.set_file(backup_key(key), File(["{time}\n", text], key))
}

pub fn check(key: Str) -> Finding {
  file = match await Storage.get_file(backup_key(key)) {
    :found(file) => file
    :missing => return :behind
    :failed(_) => return :unknown
  }

  contents = await Files.read_text(file) else return :unknown
  (time, some(text)) = contents.cut('\n') else return :unknown
  if (time.to_int() else return :unknown) > stored_time(key) { return :ahead(text) }
  if Storage.get(:local, key) == text { :same } else { :behind }
}
