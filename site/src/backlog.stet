// Recovering from full storage.
//
// Once a save has failed, a slot neither hears other tabs nor changes what they've saved. So until
// one succeeds, a backlog reads storage itself, and lays this tab's unsaved entries over that.
import json { Json }
import storage
import ./filed { Filed, entry_for, lay_over }

// `over` is what was stored for the entry's story when it failed to save.
data Unsaved<T: Filed + Copy + Equal + Owned> { entry: T, over: T? }

fn Unsaved.alters(self) -> Bool {
  if @over is some(earlier) { earlier != @entry } else { not @entry.is_blank() }
}

// Another tab has saved its own work on the story since.
fn Unsaved.is_overtaken(self, stored: [T]) -> Bool { @over != entry_for(stored, @entry.story()) }

pub helper of_list<T: Filed + Json + Copy + Equal + Owned>(key: Str, default: List<T>) {
  // It's open from a save that fails until one that succeeds, even if it has no entries left.
  pub var is_open = false
  var unsaved = List<Unsaved<T>>()
  var stored_text: Text? = none
  live stored = json.try_decode<List<T>>(@stored_text else "") else default

  // The list as this tab shows it, while the backlog is open.
  pub live entries = lay_over(@stored, @unsaved.map(it => it.entry))
  pub live latest = @unsaved.last()?.entry

  // Nothing reads this. A watch listens for as long as a `live` line holds it.
  live other_tabs = storage.watch(key, on.outside_change: if @is_open { read_again() })

  pub fn add(failed: [T]) {
    @is_open = true
    read_storage()
    for entry in failed {
      @unsaved.retain(it => it.entry.story() != entry.story())
      @unsaved.push(Unsaved { entry, over: entry_for(@stored, entry.story()) })
    }
  }

  pub fn read_again() {
    read_storage()
    newest = @stored

    // A move saves the notes too, unaltered. That's no reason to hide another tab's.
    @unsaved.retain(it => it.alters() or not it.is_overtaken(newest))
  }

  // The list for the next save to start from, in which overtaken entries have given way.
  pub fn merge() -> List<T> {
    read_storage()
    newest = @stored
    @unsaved.retain(it => not it.is_overtaken(newest))
    lay_over(newest, @unsaved.map(it => it.entry))
  }

  pub fn close() {
    @is_open = false
    @unsaved.clear()
  }

  fn read_storage() { @stored_text = Storage.get(:local, key) }
}
