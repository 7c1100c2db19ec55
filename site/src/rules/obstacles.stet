// Why a chorus has no length to buy.
import ./chorus { Chorus, CostumeSize }
import ./layout { Layout }
import ./piece { Flaw }

// What keeps a size from being cut. `width` has the piece's seam allowances in it. Only a fault in
// the packer could leave a cut `misplaced`, which is on another or off the cloth.
pub type Obstacle = too_wide(piece: Text, width: Int) | spoilt(piece: Text, flaw: Flaw) | misplaced

// The names of the sizes that can't be cut, and what stops the first of them.
pub data Stoppage { size: Text, obstacle: Obstacle, other_sizes: List<Text> }

// The size with the widest cut comes first, since it says what cloth would do for them all.
pub fn stoppage(chorus: Chorus) -> Stoppage? {
  stopped = chorus.sizes.values()
    .filter(it => it.spoilt is not none or it.each is none)
    .sorted_by(it => -greatest_width(it.layout))
  first = try stopped.first()
  Stoppage {
    size: first.entry.name,
    obstacle: obstacle_in(first),
    other_sizes: stopped[1..].map(it => it.entry.name),
  }
}

fn greatest_width(layout: Layout) -> Int {
  layout.placed.map(it => layout.bounds(it).width()).max() else 0
}

fn obstacle_in(size: CostumeSize) -> Obstacle {
  layout = size.layout
  widest = layout.placed.max_by(it => layout.bounds(it).width())
  if widest is some(placed) and layout.is_too_wide(placed) {
    return :too_wide(layout.pattern.piece(placed.cut.piece).name, layout.bounds(placed).width())
  }

  spoilt = size.spoilt else return :misplaced
  :spoilt(layout.pattern.piece(spoilt.piece).name, spoilt.flaw)
}
