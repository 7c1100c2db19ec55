// The open project, which is saved in the browser. Other files read it here, and change it only
// through the functions here.
import storage
import worker
import extra/undo { History }
import ./rules/chorus { Chorus }
import ./rules/cloth { Cloth }
import ./rules/drafting
import ./rules/layout { Layout }
import ./rules/pattern { Pattern }
import ./rules/project { Project }
import ./rules/purchase
import ./rules/samples
import ./rules/search

// A long search waits this long after an edit, in case another follows.
const pause = 400ms

const first_project = samples.womens_chorus()

live store = storage.slot(
  "project",
  first_project,
  from_text: project.read_saved,
  on.outside_change: @history.clear(),
)

var history = History<Project>.new(max_steps: 200)

pub live current: Project = @store.value
pub live layout = @current.layout
pub live cloth = @layout.cloth
pub live pattern = @layout.pattern
pub live units = @current.units
live chorus = Chorus(@layout, @current.costumes)
pub live each = @chorus.size(1).each
pub live order = purchase.purchase(@chorus, @units)
pub live is_unreadable = @store.is_unreadable
pub live can_undo = @history.can_undo()
pub live can_redo = @history.can_redo()

// Nothing is saved any other way, so no slip in a view can leave an unsound pattern open.
fn keep(changed: Project) {
  claim changed.layout.pattern.is_sound()

  drafting.check_sound(changed.layout.pattern) catch _ {
    panic("a change left the pattern unsound")
  }

  @store.set(changed)
}

// Makes a change as one step that can be undone.
pub fn change(make_change: fn(edit Project)) {
  var changed = copy @current
  make_change(edit changed)
  if changed == @current { return }
  @history.record(@current)
  keep(changed)
}

pub fn step_back() {
  var shown = copy @current
  if @history.undo(edit shown) { keep(shown) }
}

pub fn step_forward() {
  var shown = copy @current
  if @history.redo(edit shown) { keep(shown) }
}

pub fn change_cloth(make_change: fn(edit Cloth)) {
  var changed = copy @cloth
  make_change(edit changed)
  revise(changed, @pattern)
}

// Lays out a changed cloth or pattern quickly, and then looks for something better at leisure.
pub fn revise(new_cloth: Cloth, new_pattern: Pattern) {
  if new_cloth == @cloth and new_pattern == @pattern { return }
  laid = search.lay_out(new_cloth, new_pattern, earlier: @layout.placed)
  change(it => it.layout = laid)
  refine()
}

// What this finds is part of the edit that led to it, so it isn't a step of its own.
pub action refine() {
  restart if running

  start = @layout
  await sleep(pause)
  found = await worker.run(() => search.tighten(start, 1)) else return
  if @layout == start and found != start { keep(Project { ..@current, layout: found }) }
}

// How long the layout could be if no seam had to match. It's none while that's being worked out.
pub var unmatched_length: Int? = none

task estimate_unmatched {
  restart on @cloth, @pattern.pieces, @pattern.allowance

  @unmatched_length = none
  await sleep(pause)
  (same_cloth, seamless) = (@cloth, Pattern { ..@pattern, seams: [] })
  found = await worker.run(() => search.lay_out(same_cloth, seamless, effort: :thorough))

  // If no worker could be started, a quick search here has to do.
  @unmatched_length = (found else search.lay_out(same_cloth, seamless)).length()
}
