// The new piece that's being sketched. It waits here while another screen is looked at.
import router
import extra/undo { History }
import ./rules/piece { Corner }
import ./screens

pub var is_open = false
pub var corners = List<Corner>()
var history = History<List<Corner>>.new()

pub live is_showing = @is_open and screens.current == :pieces
pub live can_undo = @history.can_undo()
pub live can_redo = @history.can_redo()

// A sketch isn't saved until it's finished.
task ask_before_losing {
  run while not @corners.is_empty()

  await router.ask_before_leaving("Leave without finishing the new piece?")
}

pub fn open() { @is_open = true }

pub fn close() {
  (@is_open, @corners) = (false, [])
  @history.clear()
}

pub fn add(corner: Corner) {
  @history.record(@corners)
  @corners.push(corner)
}

pub fn step_back() { @history.undo(edit @corners) }
pub fn step_forward() { @history.redo(edit @corners) }
