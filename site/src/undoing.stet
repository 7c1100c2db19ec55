// Undo and Redo. A sketch hides the other pieces, so while one is showing, they only work on it.
import ./history
import ./sketchpad

pub live can_undo = if sketchpad.is_showing { sketchpad.can_undo } else { history.can_undo }
pub live can_redo = if sketchpad.is_showing { sketchpad.can_redo } else { history.can_redo }

pub fn undo() {
  if sketchpad.is_showing { sketchpad.step_back() } else { history.step_back() }
}

pub fn redo() {
  if sketchpad.is_showing { sketchpad.step_forward() } else { history.step_forward() }
}
