// The open project, which is saved in the browser. Other files read it here, and change it only
// through the functions here.
import storage
import worker
import extra/undo { History }
import ./rules/chorus { SizeId }
import ./rules/cloth { Cloth }
import ./rules/drafting
import ./rules/layout { Layout }
import ./rules/pattern { Pattern }
import ./rules/project { Project, Saved }
import ./rules/purchase
import ./rules/samples
import ./rules/search
import ./rules/stretching { Stretch }

// A long search waits this long after an edit, in case another follows.
const pause = 400ms

const first_project = samples.womens_chorus()

live store = storage.slot(
  "project",
  first_project.saved(),
  from_text: read_kept,
  on.outside_change: start_over(),
)

fn read_kept(text: Str) -> Saved? { project.read_saved(text)?.saved() }

// What this tab last saved. While that's what is kept, its sizes needn't be measured again.
var latest = first_project

// The sizes that have been laid out quickly, and are waiting for the long search.
pub var unrefined = List<SizeId>()

// Going back to a time when a size was waiting has it searched after all.
data Step { project: Project, unrefined: List<SizeId> }

var history = History<Step>.new(max_steps: 200)
var chosen: SizeId? = none

pub live current: Project = if @latest.saved() == @store.value {
  @latest
} else {
  @store.value.opened() else panic("it opened when it was read")
}

pub live chorus = @current.chorus
pub live cloth = @chorus.cloth

// This is the pattern as drawn. The one in `layout` is stretched.
pub live pattern = @chorus.pattern

// If the chosen size has gone, the first takes its place.
pub live shown: SizeId = if @chosen is some(id) and @chorus.sizes.has(id) {
  id
} else {
  @chorus.sizes.key_at(0)
}

pub live size = @chorus.size(@shown)
pub live layout = @size.layout

// Seams' names and reminders go by this. They take no notice of where its cuts are.
pub live drawn = Layout(@cloth, @pattern, @layout.placed)

pub live units = @current.units
pub live stock = @current.stock
pub live order = purchase.purchase(@chorus, @units, stock: @stock)
pub live is_unreadable = @store.is_unreadable
pub live can_undo = @history.can_undo()
pub live can_redo = @history.can_redo()

// Nothing is saved any other way, so no slip in a view can leave an unsound pattern open.
fn keep(changed: Project) {
  claim changed.chorus.pattern.is_sound()

  drafting.check_sound(changed.chorus.pattern) catch _ {
    panic("a change left the pattern unsound")
  }

  @latest = changed
  @store.set(changed.saved())
}

pub fn show(id: SizeId) { @chosen = id }

// Makes a change as one step that can be undone.
pub fn change(make_change: fn(edit Project)) {
  var changed = copy @current
  make_change(edit changed)
  if changed == @current { return }
  @history.record(Step { project: @current, unrefined: @unrefined })
  keep(changed)
}

pub fn replace(next: Project) {
  change(it => it = copy next)
  (@chosen, @unrefined) = (none, [])
}

// Another tab's work can't be undone from here, and that tab sees to its layouts.
fn start_over() {
  @history.clear()
  @unrefined = []
}

pub fn step_back() {
  var step = Step { project: @current, unrefined: @unrefined }
  if @history.undo(edit step) { go_to(step) }
}

pub fn step_forward() {
  var step = Step { project: @current, unrefined: @unrefined }
  if @history.redo(edit step) { go_to(step) }
}

fn go_to(step: Step) {
  keep(step.project)
  @unrefined = []
  refine(step.unrefined)
}

pub fn change_cloth(make_change: fn(edit Cloth)) {
  var changed = copy @cloth
  make_change(edit changed)
  revise(changed, @pattern)
}

// Lays out a changed cloth or pattern quickly, and then looks for something better at leisure.
pub fn revise(new_cloth: Cloth, new_pattern: Pattern) {
  if new_cloth == @cloth and new_pattern == @pattern { return }
  var revised = copy @chorus
  laid_out = revised.revise(new_cloth, new_pattern)
  change(it => it.chorus = copy revised)
  refine(laid_out)
}

// Takes a layout that the buyer has made or asked for, which the long search then leaves alone.
pub fn set_layout(id: SizeId, laid: Layout) {
  if laid == @chorus.size(id).layout { return }
  change(it => it.chorus.place(id, laid.placed))
  stop_refining(id)
}

pub fn refine(ids: [SizeId]) {
  if ids.is_empty() { return }
  @unrefined = @unrefined.filter(id => not ids.has(id)) + ids
  search_at_leisure()
}

pub fn stop_refining(id: SizeId) {
  if @unrefined.has(id) { @unrefined.retain(other => other != id) }
}

// What this finds is part of the edit that led to it, so it isn't a step of its own.
action search_at_leisure() {
  restart if running

  await sleep(pause)
  while not @unrefined.is_empty() {
    id = if @unrefined.has(@shown) { @shown } else { @unrefined[0] }
    start = copy @chorus.size(id).layout
    found = await worker.run(() => search.tighten(start, 1)) else copy start

    // A piece may have been renamed meanwhile, and then the search is made again.
    if not @unrefined.has(id) or @chorus.size(id).layout != start { continue }
    stop_refining(id)
    if found != start {
      var refined = copy @current
      refined.chorus.place(id, found.placed)
      keep(refined)
    }
  }
}

// How long a size's layout could be if no seam had to match. One is missing while it's being worked
// out.
pub var unmatched_lengths = Map<Stretch, Int>()

live seamless = Pattern { ..@pattern, seams: [] }
live stretches = @chorus.entries().map(it => it.stretch)

task forget_unmatched {
  restart on @cloth, @seamless

  @unmatched_lengths.clear()
}

task estimate_unmatched {
  restart on @cloth, @seamless, @stretches

  await sleep(pause)
  for stretch in @stretches {
    if @unmatched_lengths.has(stretch) { continue }
    (same_cloth, made) = (copy @cloth, stretching.stretched(@seamless, stretch))
    found = await worker.run(() => search.lay_out(same_cloth, made, effort: :thorough))

    // If no worker could be started, a quick search here has to do.
    @unmatched_lengths[stretch] = (found else search.lay_out(same_cloth, made)).length()
  }
}
