// The open project, which is saved in the browser. Other files read it here, and change it only
// through the functions here.
import storage
import ./history
import ./long_search
import ./rules/chorus { SizeId }
import ./rules/cloth { Cloth }
import ./rules/drafting
import ./rules/layout { Layout }
import ./rules/pattern { Pattern }
import ./rules/project { Project, Saved }
import ./rules/purchase
import ./rules/samples

const first_project = samples.womens_chorus()

live store = storage.slot(
  "project",
  first_project.saved(),
  from_text: read_kept,
  on.outside_change: start_over(),
)

fn read_kept(text: Str) -> Saved? { project.read_saved(text)?.saved() }

// What this tab last saved. While that's what is kept, its sizes needn't be measured again.
var latest = first_project

var chosen: SizeId? = none

pub live current: Project = if @latest.saved() == @store.value {
  @latest
} else {
  @store.value.opened() else panic("it opened when it was read")
}

pub live chorus = @current.chorus
pub live cloth = @chorus.cloth

// This is the pattern as drawn. The one in `layout` is stretched.
pub live pattern = @chorus.pattern

// The size that's shown. If the chosen one has gone, the first takes its place.
pub live size_id: SizeId = if @chosen is some(id) and @chorus.sizes.has(id) {
  id
} else {
  @chorus.sizes.key_at(0)
}

pub live size = @chorus.size(@size_id)
pub live layout = @size.layout

// Seams' names and reminders go by this. They take no notice of where its cuts are.
pub live drawn = Layout(@cloth, @pattern, @layout.placed)

pub live units = @current.units
pub live stock = @current.stock
pub live order = purchase.purchase(@chorus, @units, stock: @stock)
pub live is_unreadable = @store.is_unreadable

// Nothing is saved any other way, so no slip in a view can leave an unsound pattern open. It isn't
// a step to undo, so the buyer's own changes go through `change`.
pub fn keep(changed: Project) {
  claim changed.chorus.pattern.is_sound()

  drafting.check_sound(changed.chorus.pattern) catch _ {
    panic("a change left the pattern unsound")
  }

  @latest = changed
  @store.set(changed.saved())
}

pub fn show_size(id: SizeId) { @chosen = id }

// Makes a change as one step that can be undone.
pub fn change(make_change: fn(edit Project)) {
  var changed = copy @current
  make_change(edit changed)
  if changed == @current { return }
  history.record()
  keep(changed)
}

pub fn replace(next: Project) {
  change(it => it = copy next)
  @chosen = none
  long_search.cancel_all()
}

// Another tab's work can't be undone from here, and that tab sees to its layouts.
fn start_over() {
  history.clear()
  long_search.cancel_all()
}

pub fn change_cloth(make_change: fn(edit Cloth)) {
  var changed = copy @cloth
  make_change(edit changed)
  revise(changed, @pattern)
}

// Lays out a changed cloth or pattern quickly, and then looks for something better at leisure.
pub fn revise(new_cloth: Cloth, new_pattern: Pattern) {
  if new_cloth == @cloth and new_pattern == @pattern { return }
  var revised = copy @chorus
  laid_out = revised.revise(new_cloth, new_pattern)
  change(it => it.chorus = copy revised)
  long_search.request(laid_out)
}

// Takes a layout that the buyer has made or asked for, which the long search then leaves alone.
pub fn set_layout(id: SizeId, laid: Layout) {
  if laid == @chorus.size(id).layout { return }
  change(it => it.chorus.place(id, laid.placed))
  long_search.cancel(id)
}
