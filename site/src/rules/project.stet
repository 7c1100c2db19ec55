// All that's kept about one costume.
import json { Json }
import ./chorus { Chorus, CostumeSize, Entry, SavedSize, SizeId }
import ./cloth { Cloth }
import ./drafting
import ./freedom
import ./layout { Layout, Placed }
import ./money { Price }
import ./overlap
import ./packer
import ./pattern { Pattern }
import ./purchase { Costumes }
import ./sample_patterns
import ./stock { Stock }
import ./tartan { Tartan }
import ./units { Units }

// This leaves room for cuts that have piled up past the end of the table.
const farthest_spot = 2 * freedom.table_length

pub data Project {
  title: Text,
  chorus: Chorus,
  stock: Stock = 0,
  price: Price? = none,
  units: Units = :metric,
  tartan: Tartan = :lammermoor,
}

// Only the pattern as drawn is saved. It's stretched again as it opens, so no file can give a size
// any other.
pub data Saved {
  title: Text,
  cloth: Cloth,
  pattern: Pattern,
  sizes: Map<SizeId, SavedSize>,
  stock: Stock = 0,
  price: Price? = none,
  units: Units = :metric,
  tartan: Tartan = :lammermoor,
}

pub Saved is Json {
  is_saved = true
  version = 2
  fn upgrade(take old: SavedV1) -> Saved {
    var sizes = Map<SizeId, SavedSize>()
    sizes[1] = SavedSize { entry: Entry { costumes: old.costumes }, placed: old.layout.placed }
    Saved {
      title: old.title,
      cloth: old.layout.cloth,
      pattern: old.layout.pattern,
      sizes,
      price: old.price,
      units: old.units,
      tartan: old.tartan,
    }
  }
}

// Older costumes came in one size.
data SavedV1 {
  title: Text,
  layout: Layout,
  costumes: Costumes = 1,
  price: Price? = none,
  units: Units = :metric,
  tartan: Tartan = :lammermoor,
}

pub SavedV1 is Json

pub fn Project.saved(self) -> Saved {
  Saved {
    title: @title,
    cloth: @chorus.cloth,
    pattern: @chorus.pattern,
    sizes: @chorus.saved_sizes(),
    stock: @stock,
    price: @price,
    units: @units,
    tartan: @tartan,
  }
}

// It's none if the sizes or their layouts break a rule.
pub fn Saved.opened(self) -> Project? {
  claim if result is some(project) { identical(project.chorus.pattern, @pattern) }

  reopened = try chorus.reopened(@cloth, @pattern, @sizes)
  Project {
    title: @title,
    chorus: reopened,
    stock: @stock,
    price: @price,
    units: @units,
    tartan: @tartan,
  }
}

// The same cloth and chorus, with no pieces and no stock.
pub fn Project.emptied(take self) -> Project {
  (@title, @stock) = ("", 0)
  @chorus.revise(copy @chorus.cloth, Pattern { allowance: @chorus.pattern.allowance })
  self
}

// Whether it has pieces or seams that aren't just a sample's.
pub fn Project.has_own_pattern(self) -> Bool {
  own = @chorus.pattern
  [Pattern {}, sample_patterns.gown(), sample_patterns.waistcoat_and_trews()].all(sample => {
    own.pieces != sample.pieces or own.seams != sample.seams
  })
}

// `moved` has the sizes whose cuts aren't where they were saved.
pub data Opened { project: Project, moved: List<SizeId> }

// It's none if the text is damaged or breaks a rule. Each size that `is_unsettled` has its cuts
// moved onto their stripes, and clear of each other.
fn decode(text: Str, is_unsettled: fn(CostumeSize) -> Bool) -> Opened? {
  var saved = try json.try_decode<Saved>(text)
  saved.pattern = drafting.mended(saved.pattern) catch _ { return none }
  if not saved.sizes.all((_, size) => size.placed.all(is_near)) { return none }

  var project = try saved.opened(), moved = List<SizeId>()
  for id, it in copy project.chorus.sizes {
    if not is_unsettled(it) { continue }
    settled = packer.settle(it.layout).placed
    if settled == it.layout.placed { continue }
    project.chorus.place(id, settled)
    moved.push(id)
  }

  Opened { project, moved }
}

fn is_near(placed: Placed) -> Bool {
  -farthest_spot <= placed.spot.at.across <= farthest_spot
    and -farthest_spot <= placed.spot.at.along <= farthest_spot
}

// A cut that's too wide overhangs wherever it's put, so moving it wouldn't help.
fn has_misplaced_cut(size: CostumeSize) -> Bool {
  if size.each is not none { return false }
  laid = size.layout
  laid.placed.any(it => laid.overhangs(it) and not laid.is_too_wide(it))
    or overlap.has_overlap(laid)
}

// Reads what the browser kept. Its cuts stay where they were, unless they couldn't be cut there.
pub fn read_saved(text: Str) -> Project? {
  claim if result is some(read) { read.chorus.pattern.is_sound() }

  decode(text, has_misplaced_cut)?.project
}

// A file is read in the same way. But if it's from when repeats were whole millimetres, its cuts
// are moved onto the true stripes.
pub fn read_file(text: Str) -> Opened? {
  claim if result is some(read) { read.project.chorus.pattern.is_sound() }

  is_before_exact_repeats = json.try_decode<Versions>(text) is some(it) and it.is_unversioned()
  decode(text, size => is_before_exact_repeats or has_misplaced_cut(size))
}

// Decoding upgrades a costume without a trace, so its versions are read by themselves. The cloth
// was the first part to have one, and until there were sizes it was inside the layout.
data Versions { version: Int? = none, layout: LayoutVersions? = none }
data LayoutVersions { cloth: ClothVersion }
data ClothVersion { version: Int? = none }

Versions is Json { version as "stet_version" }
ClothVersion is Json { version as "stet_version" }

fn Versions.is_unversioned(self) -> Bool { @version is none and @layout?.cloth.version is none }
