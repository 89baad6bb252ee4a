// Keeps a list in the browser that has an entry for each story, and that every tab may change.
// backlog.stet holds what couldn't be saved, and backup.stet finds what a crash took.
import json { Json }
import storage
import ./backlog
import ./backup
import ./filed { Filed }

// The slot has this key and default. Its owner makes it, so that `stet check` guards what it holds.
pub helper list<T: Filed + Json + Copy + Equal + Owned>(
  slot: storage.slot<List<T>>,
  key: Str,
  default: List<T>,
) {
  live backlog = backlog.of_list(key, default)
  live backup = backup.of_list<T>(key, on.recover: restore(value))

  pub live entries = if @backlog.is_open { @backlog.entries } else { slot.value }

  pub fn read_again() {
    if @backlog.is_open { @backlog.read_again() } else { slot.read_again() }
  }

  // `file` puts the entry in the list, and may drop others.
  pub fn save(entry: T, file: pure fn(edit List<T>)) {
    if @backup.is_unchecked { @backup.remember(entry, @entries) }
    if @backlog.is_open {
      var merged = @backlog.merge()
      file(edit merged)
      slot.set(merged)
    } else {
      slot.change(file)
    }

    after_writing([entry])
  }

  // Any save writes the whole backlog. This entry is in that already, so there's nothing to file.
  pub fn save_backlog() {
    if @backlog.latest is some(entry) {
      save(entry, _ => {})
    }
  }

  fn restore(recovered: List<T>) {
    slot.set(recovered)
    after_writing(recovered)
  }

  fn after_writing(changed: [T]) {
    if slot.has_failed {
      @backlog.add(changed)
    } else {
      @backlog.close()
      @backup.renew()
    }
  }
}
