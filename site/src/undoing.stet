// Undo and Redo. A sketch hides the other pieces, so while one is showing, they only work on it.
import ./sketchpad
import ./workroom

pub live can_undo = if sketchpad.is_showing { sketchpad.can_undo } else { workroom.can_undo }
pub live can_redo = if sketchpad.is_showing { sketchpad.can_redo } else { workroom.can_redo }

pub fn undo() {
  if sketchpad.is_showing { sketchpad.step_back() } else { workroom.step_back() }
}

pub fn redo() {
  if sketchpad.is_showing { sketchpad.step_forward() } else { workroom.step_forward() }
}
