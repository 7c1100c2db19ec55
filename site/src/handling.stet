// The cut that's in hand on the table: which is selected, and where it's being dragged.
import worker
import widgets/toasts
import ./long_search
import ./rules/cuts { Cut, Spot }
import ./rules/freedom
import ./rules/geometry { Point }
import ./rules/layout { Layout }
import ./rules/moves
import ./rules/search
import ./workroom

// A press that strays less than this many millimetres is a click.
const click_slack = 12.0

// `wish` is where the cut is being pulled, and is none until it has really moved.
data Drag { start: Layout, position: Size, pointer: Int, grip: Point, wish: Spot? = none }

var chosen: Cut? = none
var drag: Drag? = none
var searches = 0

// The selected cut's position in the layout.
pub live selected: Size? = workroom.layout.position_of(try @chosen)

// A drag is over if the layout changes under it, as it does at Undo.
live current_drag: Drag? = if @drag?.start == workroom.layout { @drag } else { none }

pub live is_dragging = @current_drag?.wish is not none

// The layout with any drag in it, which is drawn but isn't saved or measured.
pub live preview: Layout = if @current_drag is some(held) and held.wish is some(wish) {
  freedom.slide(held.start, held.position, wish)
} else {
  workroom.layout
}

pub fn select(cut: Cut?) { @chosen = cut }

pub fn pick_up(cut: Cut, pointer: Int, at: Point) {
  position = workroom.layout.position_of(cut) else return
  @chosen = cut
  @drag = Drag { start: workroom.layout, position, pointer, grip: at }
}

pub fn pull(pointer: Int, to: Point) {
  held = @current_drag else return
  if held.pointer != pointer { return }
  if held.wish is none and to.distance_to(held.grip) < click_slack { return }
  long_search.cancel(workroom.size_id)
  spot = held.start.placed[held.position].spot
  @drag = Drag { ..held, wish: Spot { ..spot, at: spot.at.plus(to.minus(held.grip)) } }
}

pub fn let_go(pointer: Int) {
  if @drag?.pointer != pointer { return }
  if @current_drag is some(held) and held.wish is some(wish) {
    set_layout(moves.put_down(held.start, held.position, wish))
  }

  @drag = none
}

pub fn cancel_drag() { @drag = none }

fn set_layout(layout: Layout) { workroom.set_layout(workroom.size_id, layout) }

pub fn nudge(direction: Point, distance: Int) {
  set_layout(moves.nudge(workroom.layout, @selected else return, direction, distance))
}

pub fn turn() {
  if workroom.cloth.is_one_way { return }
  set_layout(moves.turn(workroom.layout, @selected else return))
}

pub fn toggle_pin() {
  cut = @chosen else return
  set_layout(moves.with_pins(workroom.layout, it => it.is_pinned != (it.cut == cut)))
}

pub fn unpin_all() { set_layout(moves.with_pins(workroom.layout, _ => false)) }

// Each search has a new seed, so pressing again may find more.
pub action shorten() {
  skip if running

  // Another size may be shown by the time that it ends.
  id = workroom.size_id
  long_search.cancel(id)
  @searches += 1
  (start, seed) = (copy workroom.layout, 1 + @searches)
  found = await worker.run(() => search.tighten(start, seed))
    else search.tighten(start, seed, effort: :quick)
  if workroom.chorus.sizes.get(id)?.layout != start { return }
  if @is_dragging and workroom.size_id == id { return }

  workroom.set_layout(id, found)
  size = if workroom.size_id == id { "" } else { "{workroom.chorus.size(id).entry.name}: " }
  toasts.show("{size}{outcome(start, found)}")
}

fn outcome(before: Layout, after: Layout) -> Text {
  saved = before.length() - after.length()
  if saved > 0 {
    return "The layout is {workroom.units.short_text(saved)} shorter."
  }

  if after != before { return "More of the seams match now." }
  if before.placed.any(it => it.is_pinned) {
    "Nothing shorter was found round the pinned pieces."
  } else {
    "Nothing shorter was found this time."
  }
}
