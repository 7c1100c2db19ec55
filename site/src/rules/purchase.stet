// How much cloth to buy.
import ./chorus { Chorus, CostumeSize }
import ./cloth { Cloth }
import ./exact { Exact, count_to_cover, millimetre }
import ./geometry { Point }
import ./layout { Layout }
import ./overlap { has_overlap }
import ./stock { Filling, Lot, Stock, fullest, is_choice, repeats_of }
import ./units { Units }

pub const max_costumes = 500

pub type Costumes = Int where 1 <= it <= max_costumes

// What one costume takes. That's whole repeats, so that the next starts on the same stripe,
// whatever its size. `length` is theirs on the bolt, and `laid` is the layout's, on shrunk cloth.
pub data Allotment { repeats: Int, length: Exact, laid: Int }

// There's no answer if there's nothing to cut, or if the layout can't be cut as it is.
pub fn allotment(layout: Layout) -> Allotment? {
  claim (result is none) == is_uncuttable(layout)
  claim if result is some(each) { suits(each, layout) }

  if layout.placed.is_empty() or layout.placed.any(it => layout.overhangs(it)) { return none }
  if has_overlap(layout) { return none }
  laid = layout.length()
  repeats = count_to_cover(Exact(laid), layout.cloth.true_along())
  Allotment { repeats, length: cloth.unshrunk(layout.cloth.repeat_along) * repeats, laid }
}

// These lengths are measured on the bolt too.
pub data Purchase {
  for_costumes: Exact,
  // How many costumes of each size are cut from the stock, and what the others take.
  from_stock: List<Int>,
  for_others: Exact,
  // The shop may cut anywhere in the plaid, so this has one more repeat, to find that stripe in.
  needed: Exact,
  // This is what's ordered, in the parts of a metre or a yard that cloth is sold in. It's 0 if the
  // stock is enough.
  parts: Int,
}

// One order for every size. There's none unless they can all be cut.
pub fn purchase(chorus: Chorus, units: Units, stock: Stock = 0) -> Purchase? {
  claim (result is none)
    == any _, it in chorus.sizes { it.spoilt is not none or is_uncuttable(it.layout) }

  // The chorus is never short. Even after a repeat is lost at the start of the stock, and another
  // at the start of the order, every costume of every size fits whole on one of them.
  claim if result is some(bought) {
    (every _, it in chorus.sizes { it.each is some(each) and suits(each, it.layout) })
      and fits_stock(bought.from_stock, chorus, stock)
      and bought.needed.units == wanted(bought.from_stock, chorus)
      and 0 <= wanted(bought.from_stock, chorus) <= ordered(bought.parts, units)
  }

  // The order couldn't do with a part less, whichever costumes were cut from the stock.
  claim if result is some(bought) {
    every counts: List<Int> {
      if fits_stock(counts, chorus, stock) {
        ordered(bought.parts - 1, units) < wanted(counts, chorus)
      }
    }
  }

  // With no stock, it's for every costume and one more repeat.
  spec in_all = typed_repeat(chorus.cloth) + chorus.sizes.values().sum(it => taken_by(it))
  claim if stock == 0 and result is some(bought) {
    ordered(bought.parts - 1, units) < in_all <= ordered(bought.parts, units)
  }

  var for_costumes = Exact(0)
  sizes = chorus.sizes.values()
  for i, it in sizes {
    invariant for_costumes.units == sizes[..i].sum(done => taken_by(done))
    invariant every done in sizes[..i] { done.spoilt is none and done.each is not none }

    if it.spoilt is not none { return none }
    for_costumes += (try it.each).length * it.entry.costumes
  }

  repeat = cloth.unshrunk(chorus.cloth.repeat_along)
  stocked = cut_from_stock(chorus, stock)
  for_others = for_costumes - repeat * stocked.end
  needed = if for_others == 0 { for_others } else { for_others + repeat }
  Purchase {
    for_costumes,
    from_stock: stocked.counts,
    for_others,
    needed,
    parts: count_to_cover(needed, units.part()),
  }
}

// The costumes that use the most of the stock. It's a length of its own, so no costume runs off its
// end, and it loses a repeat at its start.
fn cut_from_stock(chorus: Chorus, stock: Stock) -> Filling {
  spec sizes = chorus.sizes.values()
  proved require every it in sizes { it.each is not none }
  claim fits_stock(result.counts, chorus, stock)
  claim length_of(result.counts, sizes) == result.end * typed_repeat(chorus.cloth)
  claim every counts: List<Int> {
    if fits_stock(counts, chorus, stock) {
      length_of(counts, sizes) <= length_of(result.counts, sizes)
    }
  }

  claim 0 <= length_of(result.counts, sizes) <= sizes.sum(it => taken_by(it))
  claim sizes.sum(it => taken_by(it)) > 0

  lots = chorus.sizes.values().map(it => Lot {
    costumes: it.entry.costumes,
    repeats: it.each?.repeats else panic("every size can be cut"),
  })

  prove every counts: List<Int> {
    if is_choice(counts, lots) {
      length_of(counts, sizes) == repeats_of(counts, lots) * typed_repeat(chorus.cloth)
        and length_of(counts, sizes) <= sizes.sum(it => taken_by(it))
    }
  } by {
    if is_choice(counts, lots) {
      lengths_are_repeats(counts, sizes, lots, typed_repeat(chorus.cloth))
    }
  }

  repeats = stock.units * (millimetre / 10) / cloth.unshrunk(chorus.cloth.repeat_along).units
  fullest(lots, max(repeats - 1, 0))
}

proof fn lengths_are_repeats(counts: [Int], sizes: [CostumeSize], lots: [Lot], repeat: Int) {
  require is_choice(counts, lots) and sizes.size == lots.size and repeat > 0
  require every i, it in sizes {
    it.entry.costumes == lots[i].costumes and one_of(it) == lots[i].repeats * repeat
  }

  claim length_of(counts, sizes) == repeats_of(counts, lots) * repeat
  claim length_of(counts, sizes) <= sizes.sum(it => taken_by(it))

  if not sizes.is_empty() {
    lengths_are_repeats(counts[1..], sizes[1..], lots[1..], repeat)
  }
}

// More stock never means more to buy.
pub proof fn more_stock_buys_no_more(chorus: Chorus, units: Units, less: Stock, more: Stock) {
  claim if less <= more
      and purchase(chorus, units, stock: less) is some(before)
      and purchase(chorus, units, stock: more) is some(after) {
    after.parts <= before.parts
  }
}

// The claims work from the cloth's own fields, in billionths of a millimetre, so that they'd notice
// any rounding on the way to the order.
spec fn typed_repeat(bolt: Cloth) -> Int { bolt.repeat_along.units * 10_000 }
spec fn ordered(parts: Int, units: Units) -> Int { parts * units.part_size * (millimetre / 10) }

spec fn taken_by(size: CostumeSize) -> Int {
  if size.each is some(each) { size.entry.costumes * each.length.units } else { 0 }
}

spec fn one_of(size: CostumeSize) -> Int { size.each?.length.units else 0 }

// What this many costumes of each size take.
spec fn length_of(counts: [Int], sizes: [CostumeSize]) -> Int {
  if counts.is_empty() or sizes.is_empty() { return 0 }
  counts[0] * one_of(sizes[0]) + length_of(counts[1..], sizes[1..])
}

// A length that anything is cut from loses a repeat at its start.
spec fn with_spare(length: Int, bolt: Cloth) -> Int {
  if length == 0 { 0 } else { length + typed_repeat(bolt) }
}

// The chorus has this many costumes of each size, and they can all be cut from the stock.
spec fn fits_stock(counts: [Int], chorus: Chorus, stock: Stock) -> Bool {
  sizes = chorus.sizes.values()
  counts.size == sizes.size
    and (every i, count in counts { 0 <= count <= sizes[i].entry.costumes })
    and with_spare(length_of(counts, sizes), chorus.cloth) <= stock.units * (millimetre / 10)
}

// The cloth that all the other costumes need.
spec fn wanted(counts: [Int], chorus: Chorus) -> Int {
  sizes = chorus.sizes.values()
  with_spare(sizes.sum(it => taken_by(it)) - length_of(counts, sizes), chorus.cloth)
}

pub spec fn is_uncuttable(layout: Layout) -> Bool {
  layout.placed.is_empty() or layout.placed.any(it => layout.overhangs(it)) or has_overlap(layout)
}

// Whether this much cloth off the bolt is as long as the layout, once it has shrunk.
spec fn is_enough(length: Int, layout: Layout) -> Bool {
  length * (10_000 - layout.cloth.shrinkage_along.units) >= layout.length() * millimetre * 10_000
}

// The costume has the fewest whole repeats that cover its layout. No cloth is counted on for two
// cuts, and every stitch, with its seam allowance, is on those repeats.
pub spec fn suits(each: Allotment, layout: Layout) -> Bool {
  each.length.units == each.repeats * typed_repeat(layout.cloth)
    and is_enough(each.length.units, layout)
    and not is_enough((each.repeats - 1) * typed_repeat(layout.cloth), layout)
    and overlap.has_clear_cuts(layout)
    and every it in layout.placed {
      every point in layout.stitches(it) { is_on_bought_cloth(point, each, layout) }
    }
}

spec fn is_on_bought_cloth(point: Point, each: Allotment, layout: Layout) -> Bool {
  shrunk_length = each.length.units * (10_000 - layout.cloth.shrinkage_along.units)
  layout.has_room_round(point)
    and (point.along + layout.pattern.allowance) * millimetre * 10_000 <= shrunk_length
}
