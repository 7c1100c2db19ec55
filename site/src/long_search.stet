// An edit lays each size out quickly. This then looks for something better, at leisure.
import worker
import ./rules/chorus { SizeId }
import ./rules/search
import ./workroom

// A long search waits this long after an edit, in case another follows.
pub const pause = 400ms

// The sizes that are still to be searched.
pub var waiting = List<SizeId>()

pub fn request(ids: [SizeId]) {
  if ids.is_empty() { return }
  @waiting = @waiting.filter(id => not ids.has(id)) + ids
  search_waiting()
}

pub fn cancel(id: SizeId) {
  if @waiting.has(id) { @waiting.retain(other => other != id) }
}

pub fn cancel_all() { @waiting = [] }

// What this finds is part of the edit that led to it, so it isn't a step of its own.
action search_waiting() {
  restart if running

  await sleep(pause)
  while not @waiting.is_empty() {
    id = if @waiting.has(workroom.size_id) { workroom.size_id } else { @waiting[0] }
    start = copy workroom.chorus.size(id).layout
    found = await worker.run(() => search.tighten(start, 1)) else copy start

    // A piece may have been renamed meanwhile, and then the search is made again.
    if not @waiting.has(id) or workroom.chorus.size(id).layout != start { continue }
    cancel(id)
    if found != start {
      var refined = copy workroom.current
      refined.chorus.place(id, found.placed)
      workroom.keep(refined)
    }
  }
}
