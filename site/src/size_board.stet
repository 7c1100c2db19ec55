// The changes that can be made to the sizes. Each is to the one that's shown.
import unicode
import widgets/toasts
import ./long_search
import ./rules/chorus { Chorus, Entry, Refusal }
import ./workroom

// Makes the change, or says why it's refused and returns false.
fn apply(make_change: fn(edit Chorus) fails Refusal) -> ignorable Bool {
  var changed = copy workroom.chorus
  make_change(edit changed) catch refusal {
    toasts.show(refusal.advice(), kind: :warning)
    return false
  }

  workroom.change(it => it.chorus = copy changed)
  true
}

pub fn enter(entry: Entry) {
  (id, is_restretched) = (workroom.size_id, entry.stretch != workroom.size.entry.stretch)
  if apply(it => it.enter(id, entry)) and is_restretched { long_search.request([id]) }
}

pub fn rename(name: Str) {
  enter(Entry { ..workroom.size.entry, name: unicode.trim(name) })
}

pub fn add() -> Bool {
  id = workroom.chorus.next_id()
  if not apply(it => it.add_size()) { return false }
  workroom.show_size(id)
  long_search.request([id])
  true
}

pub fn remove() {
  (id, name) = (workroom.size_id, copy workroom.size.entry.name)
  if not apply(it => it.remove_size(id)) { return }
  long_search.cancel(id)
  toasts.show("Removed {name}. Undo brings it back.")
}
