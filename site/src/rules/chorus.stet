// A costume in all its sizes. Only this file can make or change one, so no size anywhere is left
// with an old cloth or pattern.
import unicode
import ./cloth { Cloth }
import ./cuts { cuts_of }
import ./layout { Layout, Placed }
import ./pattern { Pattern }
import ./purchase { Allotment, Costumes, max_costumes }
import ./search
import ./stretching { Spoilt, Stretch, as_drawn, stretched }

pub const max_sizes = 6

pub type SizeId = Int

// What the buyer enters for a size.
pub data Entry { name: Text = "As drawn", costumes: Costumes = 1, stretch: Stretch = as_drawn }

// `spoilt` and `each` are slow to work out. They're kept so that a move in one size doesn't have to
// measure the others.
pub type CostumeSize {
  pub readonly entry: Entry,
  pub readonly layout: Layout,
  pub readonly spoilt: Spoilt?,
  pub readonly each: Allotment?,
}
  claim if @each is some(each) {
    purchase.suits(each, @layout)
  } else {
    purchase.is_uncuttable(@layout)
  }
  claim @each == purchase.allotment(@layout)
  claim @spoilt
    == if @entry.stretch == as_drawn { none } else { stretching.first_spoilt(@layout.pattern) }

// The pattern as drawn has been checked already.
fn CostumeSize.new(take entry: Entry, take layout: Layout) -> CostumeSize {
  spoilt = if entry.stretch == as_drawn { none } else { stretching.first_spoilt(layout.pattern) }
  CostumeSize { entry, spoilt, each: purchase.allotment(layout), layout }
}

// `pattern` is the one that's drawn, which no size need have.
pub type Chorus {
  pub readonly cloth: Cloth,
  pub readonly pattern: Pattern,
  pub readonly sizes: Map<SizeId, CostumeSize>,
}
  // Every size is laid out on this cloth, and has this pattern, stretched by its own percentages.
  claim every _, it in @sizes { it.has(@cloth, @pattern) }
  claim are_allowed(@sizes)

pub spec fn CostumeSize.has(self, cloth: Cloth, drawn: Pattern) -> Bool {
  @layout.cloth == cloth
    and stretching.is_stretched(@layout.pattern, drawn, @entry.stretch)
    and @layout.pattern.seams.size == drawn.seams.size
}

spec fn are_allowed(sizes: Map<SizeId, CostumeSize>) -> Bool {
  1 <= sizes.size <= 6
    and sizes.values().sum(it => it.entry.costumes) <= 500
    and every id, it in sizes {
      not unicode.trim(it.entry.name).is_empty() and every other_id, other in sizes {
        other_id == id or unicode.name_key(other.entry.name) != unicode.name_key(it.entry.name)
      }
    }
}

// Every size but this one is just as it was.
spec fn Chorus.changes_only(self, id: SizeId, before: Chorus) -> Bool {
  @cloth == before.cloth and identical(@pattern, before.pattern) and every other: SizeId {
    other == id or identical(@sizes.get(other), before.sizes.get(other))
  }
}

pub type Refusal = too_many_sizes | too_many_costumes | blank_name | name_taken | no_size

pub fn Refusal.advice(self) -> Text {
  match self {
    :too_many_sizes => "A costume can have up to {max_sizes} sizes."
    :too_many_costumes => "A chorus can have up to {max_costumes} costumes in all."
    :blank_name => "A size needs a name."
    :name_taken => "Another size has that name."
    :no_size => "A costume needs at least one size."
  }
}

fn check(sizes: Map<SizeId, CostumeSize>) {
  claim succeeds == are_allowed(sizes)

  if sizes.is_empty() { fail Refusal.no_size }
  if sizes.size > max_sizes { fail Refusal.too_many_sizes }
  if sizes.values().sum(it => it.entry.costumes) > max_costumes { fail Refusal.too_many_costumes }
  for id, it in sizes {
    if unicode.trim(it.entry.name).is_empty() { fail Refusal.blank_name }
    if sizes.any((other_id, other) => other_id != id and other.is_called(it.entry.name)) {
      fail Refusal.name_taken
    }
  }
}

fn CostumeSize.is_called(self, name: Str) -> Bool {
  unicode.name_key(@entry.name) == unicode.name_key(name)
}

// It has one size, as drawn.
pub fn Chorus.new(layout: Layout, costumes: Costumes = 1) -> Chorus {
  var sizes = Map<SizeId, CostumeSize>()
  sizes[1] = CostumeSize(
    Entry { costumes },
    Layout(layout.cloth, stretched(layout.pattern, as_drawn), layout.placed),
  )

  Chorus { cloth: layout.cloth, pattern: layout.pattern, sizes }
}

// A size as it's saved.
pub data SavedSize { entry: Entry, placed: List<Placed> }

pub fn Chorus.saved_sizes(self) -> Map<SizeId, SavedSize> {
  Map.of_pairs(
    @sizes.map((id, it) => (id, SavedSize { entry: it.entry, placed: it.layout.placed }))
  )
}

// It's none if the sizes break a rule, or if a layout does.
pub fn reopened(
  take cloth: Cloth,
  take pattern: Pattern,
  saved: Map<SizeId, SavedSize>,
) -> Chorus? {
  if saved.size > max_sizes { return none }
  var sizes = Map<SizeId, CostumeSize>()
  for id, it in saved {
    if it.placed.size != cuts_of(pattern.pieces).size { return none }
    layout = Layout(cloth, stretched(pattern, it.entry.stretch), it.placed)
    if layout.placed != it.placed { return none }
    sizes[id] = CostumeSize(it.entry, layout)
  }

  check(sizes) catch _ { return none }
  Chorus { cloth, pattern, sizes }
}

pub fn Chorus.size(self, id: SizeId) -> read CostumeSize {
  @sizes.get(id) else panic("no size has this id")
}

pub fn Chorus.entries(self) -> List<Entry> { @sizes.map((_, it) => it.entry) }
pub fn Chorus.costumes(self) -> Int { @sizes.values().sum(it => it.entry.costumes) }

// It has one size, with nothing to say about it but its number of costumes.
pub fn Chorus.is_just_as_drawn(self) -> Bool {
  @entries().map(it => Entry { ..it, costumes: 1 }) == [Entry {}]
}

// Lays out every size again, unless the change is nothing to it, as a piece's name is. It says
// which it laid out.
pub fn Chorus.revise(edit self, cloth: Cloth, pattern: Pattern) -> ignorable List<SizeId> {
  claim @cloth == cloth and identical(@pattern, pattern)

  var sizes = copy @sizes, laid_out = List<SizeId>()
  for id, it in @sizes {
    invariant sizes.size == @sizes.size
      and sizes.values().sum(now => now.entry.costumes)
        == @sizes.values().sum(was => was.entry.costumes)
    invariant every other: SizeId { sizes.get(other)?.entry == @sizes.get(other)?.entry }
    invariant every other, now in sizes { _rest.has(other) or now.has(cloth, pattern) }

    made = stretched(pattern, it.entry.stretch)
    is_unmoved = cloth == @cloth and bare(made) == bare(it.layout.pattern)
    layout = if is_unmoved {
      Layout(cloth, made, it.layout.placed)
    } else {
      search.lay_out(cloth, made, earlier: it.layout.placed)
    }

    sizes[id] = CostumeSize(it.entry, layout)
    if not is_unmoved { laid_out.push(id) }
  }

  self = Chorus { cloth, pattern, sizes }
  laid_out
}

// All that a layout depends on.
fn bare(take pattern: Pattern) -> Pattern {
  for _, edit it in pattern.pieces { (it.name, it.is_same_in_every_size) = ("", false) }
  pattern
}

// Puts one size's cuts at these spots.
pub fn Chorus.place(edit self, id: SizeId, placed: [Placed]) {
  claim @changes_only(id, old self)
  claim every laid: Layout {
    if laid.placed == placed and laid.is_of(@cloth, @size(id).layout.pattern) {
      @size(id).layout.placed == placed
    }
  }

  before = @size(id)
  layout = Layout(@cloth, before.layout.pattern, placed)
  @sizes[id] = CostumeSize { ..before, each: purchase.allotment(layout), layout }
}

// Only new percentages move anything.
pub fn Chorus.enter(edit self, id: SizeId, entry: Entry) {
  claim if fails { identical(self, old self) } else { @size(id).entry == entry }
  claim @changes_only(id, old self)
  claim if entry.stretch == (old self).size(id).entry.stretch {
    identical(@size(id).layout, (old self).size(id).layout)
  }

  before = @size(id)
  var sizes = copy @sizes
  sizes[id] = if entry.stretch == before.entry.stretch {
    CostumeSize { ..before, entry }
  } else {
    made = stretched(@pattern, entry.stretch)
    CostumeSize(entry, search.lay_out(@cloth, made, earlier: before.layout.placed))
  }

  check(sizes)
  @sizes = sizes
}

// The lowest id that's free.
pub fn Chorus.next_id(self) -> SizeId {
  claim not @sizes.has(result)

  var id = 1
  while @sizes.has(id) { id += 1 }
  id
}

// The new size has the `next_id`.
pub fn Chorus.add_size(edit self) {
  claim @sizes.size == (old @sizes.size) + if fails { 0 } else { 1 }
  claim every id, it in old @sizes { identical(@sizes.get(id), some(it)) }

  var number = @sizes.size + 1
  while @sizes.any((_, it) => it.is_called("Size {number}")) { number += 1 }

  var sizes = copy @sizes
  layout = search.lay_out(@cloth, stretched(@pattern, as_drawn))
  sizes[@next_id()] = CostumeSize(Entry { name: "Size {number}" }, layout)
  check(sizes)
  @sizes = sizes
}

pub fn Chorus.remove_size(edit self, id: SizeId) {
  claim @changes_only(id, old self) and (fails or not @sizes.has(id))

  sizes = @sizes.filter((other, _) => other != id)
  check(sizes)
  @sizes = sizes
}
