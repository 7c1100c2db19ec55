// The changes to the open project that can be undone and redone.
import extra/undo { History }
import ./long_search
import ./rules/chorus { SizeId }
import ./rules/project { Project }
import ./workroom

// Going back to a time when a size was waiting for the long search has it searched after all.
data Step { project: Project, waiting: List<SizeId> }

var steps = History<Step>.new(max_steps: 200)

pub live can_undo = @steps.can_undo()
pub live can_redo = @steps.can_redo()

fn present() -> Step {
  Step { project: workroom.current, waiting: long_search.waiting }
}

// This comes just before a change.
pub fn record() { @steps.record(present()) }

pub fn clear() { @steps.clear() }

pub fn step_back() {
  var step = present()
  if @steps.undo(edit step) { go_to(step) }
}

pub fn step_forward() {
  var step = present()
  if @steps.redo(edit step) { go_to(step) }
}

fn go_to(step: Step) {
  workroom.keep(step.project)
  long_search.cancel_all()
  long_search.request(step.waiting)
}
