// All that's kept about one costume.
import json { Json }
import ./drafting
import ./freedom
import ./layout { Layout }
import ./overlap
import ./packer
import ./pattern { Pattern }
import ./purchase { Costumes, Price }
import ./sample_patterns
import ./tartan { Tartan }
import ./units { Units }

// This leaves room for cuts that have piled up past the end of the table.
const farthest_spot = 2 * freedom.table_length

pub data Project {
  title: Text,
  layout: Layout,
  costumes: Costumes = 1,
  price: Price? = none,
  units: Units = :metric,
  tartan: Tartan = :lammermoor,
}

pub Project is Json { is_saved = true }

// The same cloth and chorus, with no pieces.
pub fn Project.emptied(self) -> Project {
  blank = Pattern { allowance: @layout.pattern.allowance }
  Project { ..self, title: "", layout: Layout(@layout.cloth, blank, []) }
}

// Whether it has pieces or seams that aren't just a sample's.
pub fn Project.has_own_pattern(self) -> Bool {
  own = @layout.pattern
  [Pattern {}, sample_patterns.gown(), sample_patterns.waistcoat_and_trews()].all(sample => {
    own.pieces != sample.pieces or own.seams != sample.seams
  })
}

// It's none if the text is damaged or breaks a rule.
fn decode(text: Str) -> Project? {
  var project = try json.try_decode<Project>(text)
  pattern = drafting.reopened(project.layout.pattern) catch _ { return none }
  project.layout = Layout(project.layout.cloth, pattern, project.layout.placed)
  are_spots_near = project.layout.placed.all(it => {
    -farthest_spot <= it.spot.at.across <= farthest_spot
      and -farthest_spot <= it.spot.at.along <= farthest_spot
  })

  if are_spots_near { project } else { none }
}

fn Project.settled(self) -> Project { Project { ..self, layout: packer.settle(@layout) } }

// Reads what the browser kept. Its cuts stay where they were, unless they couldn't be cut there.
pub fn read_saved(text: Str) -> Project? {
  claim if result is some(read) { read.layout.pattern.is_sound() }

  project = try decode(text)
  laid = project.layout
  has_stray_cut = laid.placed.any(it => laid.overhangs(it) and not laid.is_too_wide(it))
  if has_stray_cut or overlap.has_overlap(laid) { project.settled() } else { project }
}

// A file is read in the same way. But if it's from when repeats were whole millimetres, and so has
// no version, its cuts are moved onto the true stripes.
pub fn read_file(text: Str) -> Project? {
  claim if result is some(read) { read.layout.pattern.is_sound() }

  if text.contains(`"stet_version"`) { read_saved(text) } else { (try decode(text)).settled() }
}
