// Keeps a list in the browser that has an entry for each story, and that every tab may change.
import json { Json }
import storage
import ./backup
import ./news/story { StoryId }

pub trait Filed {
  story(self) -> StoryId uses nothing
  is_blank(self) -> Bool uses nothing
}

StoryId is Filed {
  fn story(self) -> StoryId { self }
  fn is_blank(self) -> Bool { false }
}

// `over` is what was saved for the entry's story when this tab made the change.
data Change<T: Filed + Copy + Equal + Owned> { entry: T, over: T? }

fn Change.alters(self) -> Bool {
  if @over is some(earlier) { earlier != @entry } else { not @entry.is_blank() }
}

// Nothing else has been saved on its story since.
fn Change.is_current(self, entries: [T]) -> Bool { @over == entry_for(entries, @entry.story()) }

// The slot has this key and default. Its owner makes it, so that `stet check` guards what it holds.
pub helper list<T: Filed + Json + Copy + Equal + Owned>(
  slot: storage.slot<List<T>>,
  key: Str,
  default: List<T>,
  on.outside_change,
) {
  // Once a save has failed, a slot neither hears other tabs nor changes what they've saved. So
  // until one succeeds, this reads storage itself, and lays its own changes over that.
  var unsaved = List<Change<T>>()
  var stored_text: Text? = none
  live stored = json.try_decode<List<T>>(@stored_text else "") else default
  live other_tabs = storage.watch(key, on.outside_change: if slot.has_failed { read_again() })

  pub live value = if slot.has_failed { with_changes(@stored, @unsaved) } else { slot.value }

  // The changes that were made before the backup had been checked, in order.
  var early: List<Change<T>>? = some([])
  var needs_backup = false

  task keep_backup {
    match await backup.check(key) {
      :ahead(text) => if json.try_decode<List<T>>(text) is some(entries) { restore(entries) }
      :behind => @needs_backup = true
      :same | :unknown => {}
    }

    @early = none
    loop {
      await until @needs_backup
      @needs_backup = false
      await backup.write(key)
    }
  }

  // An early change gives way to the work on its story that the crash had hidden.
  fn restore(take entries: List<T>) {
    for change in @early else [] {
      if change.is_current(entries) { entries = with_changes(entries, [change]) }
    }

    slot.set(entries)
    note_outcome(entries)
    on.outside_change()
  }

  pub fn read_again() {
    if not slot.has_failed { return slot.read_again() }
    read_storage()
    newest = @stored

    // A move saves the notes too, unaltered. That's no reason to hide another tab's.
    @unsaved.retain(change => change.alters() or change.is_current(newest))
    on.outside_change()
  }

  // `file` puts the entry in the list, and may drop others.
  pub fn save(entry: T, file: pure fn(edit List<T>)) {
    if edit @early is some(changes) {
      changes.push(Change { entry, over: entry_for(@value, entry.story()) })
    }

    if slot.has_failed {
      read_storage()
      newest = @stored

      // An earlier change gives way to work that another tab has saved on its story since.
      @unsaved.retain(change => change.is_current(newest))
      var entries = with_changes(newest, @unsaved)
      file(edit entries)
      slot.set(entries)
    } else {
      slot.change(file)
    }

    note_outcome([entry])
  }

  fn note_outcome(entries: [T]) {
    if not slot.has_failed {
      @unsaved.clear()
      @needs_backup = true
      return
    }

    read_storage()
    for entry in entries {
      @unsaved.retain(change => change.entry.story() != entry.story())
      @unsaved.push(Change { entry, over: entry_for(@stored, entry.story()) })
    }
  }

  pub fn save_again() {
    if @unsaved.last() is some(change) {
      save(change.entry, _ => {})
    }
  }

  fn read_storage() { @stored_text = Storage.get(:local, key) }
}

fn entry_for<T: Filed + Copy + Owned>(entries: [T], id: StoryId) -> T? {
  entries.first_where(entry => entry.story() == id and not entry.is_blank())
}

fn with_changes<T: Filed + Copy + Equal + Owned>(entries: [T], changes: [Change<T>]) -> List<T> {
  claim every change in changes { result.has(change.entry) }

  // What's saved on any other story is kept.
  claim every entry in entries {
    result.has(entry) or any change in changes { change.entry.story() == entry.story() }
  }

  untouched = entries.filter(entry => changes.all(change => change.entry.story() != entry.story()))
  untouched + changes.map(change => change.entry)
}
