// Generated costumes, with curves, hollows, copies and any seams, on cloth that may be too narrow.
// After each move, the layout is checked against slow measures of its own.
import json
import ./chorus { Chorus, Entry }
import ./cloth { Cloth, Repeat, Shrinkage }
import ./drafting
import ./exact { millimetre }
import ./geometry
import ./flags
import ./helpers { Spoke, at, spot, starred }
import ./layout { Layout }
import ./matching
import ./measures { distance_outside, expect_can_be_cut, places_of, spare_width }
import ./moves
import ./pattern { Allowance, Notch, Pattern, Seam, Stripes }
import ./piece { Corner, Cutting, Piece }
import ./project { Opened, Project }
import ./purchase
import ./search
import ./stock { Stock }
import ./stretching { Stretch }

type Side = Int where 60 <= it <= 600
type Copies = Int where 1 <= it <= 3

type Shape { width: Side, length: Side, spokes: [Spoke; 6], cutting: Cutting, copies: Copies }

fn Shape.piece(self) -> Piece {
  Piece { ..starred(@width, @length, @spokes, cutting: @cutting), copies: @copies }
}

// Each end of a seam is one of the pieces, and one of the points of its outline.
type End { piece: u8, point: u8 }
type Pairing { first: End, second: End, stripes: Stripes, joins_opposites: Bool }

fn End.notch(self, pattern: Pattern) -> Notch {
  id = 1 + Int(@piece) % pattern.pieces.size
  outline = pattern.piece(id).outline()
  Notch { piece: id, at: outline[Int(@point) % outline.size] }
}

type Costume { shapes: [Shape; 3], pairings: [Pairing; 3], allowance: Allowance }

fn Costume.pattern(self) -> Pattern {
  var pattern = Pattern { allowance: @allowance }
  for shape in @shapes { pattern = drafting.add_piece(pattern, shape.piece()) }
  for it in @pairings {
    (first, second) = (it.first.notch(pattern), it.second.notch(pattern))
    pattern.seams.push(Seam {
      first,
      second,
      stripes: it.stripes,
      joins_opposites: it.joins_opposites,
    })
  }

  drafting.check(pattern)
  pattern
}

type Move =
  | drag(cut: u8, across: i16, along: u16, is_turned: Bool)
  | turn(cut: u8)
  | nudge(cut: u8, is_across: Bool, is_forward: Bool)
  | pin(cut: u8)
  | shorten

// Makes the move, and says which cut was in hand.
fn make(edit layout: Layout, move: Move) -> Size? {
  count = layout.placed.size
  match move {
    :drag(cut, across, along, is_turned) => {
      layout =
        moves.put_down(layout, cut % count, spot(across % 1700, along % 3000, is_turned: is_turned))
      cut % count
    }
    :turn(cut) => {
      layout = moves.turn(layout, cut % count)
      cut % count
    }
    :nudge(cut, is_across, is_forward) => {
      step = if is_forward { 1 } else { -1 }
      layout =
        moves.nudge(layout, cut % count, if is_across { at(step, 0) } else { at(0, step) }, 10)
      cut % count
    }
    :pin(cut) => {
      chosen = layout.placed[cut % count].cut
      layout = moves.with_pins(layout, it => it.is_pinned != (it.cut == chosen))
      cut % count
    }
    :shorten => {
      layout = search.tighten(layout, 1, effort: :quick)
      none
    }
  }
}

// How far a distance is from a stripe, found by stepping toward it, in billionths of a millimetre.
fn off_by(distance: Int, repeat: Repeat, shrinkage: Shrinkage) -> Int {
  step = repeat.units * (10_000 - shrinkage.units)
  var rest = distance.abs() * millimetre
  while (rest - step).abs() < rest.abs() { rest -= step }
  if rest.abs() < millimetre { 0 } else { rest.abs() }
}

// The most that any copy is off, across and along. It's none if there's nothing to join.
fn worst_of(layout: Layout, seam: Seam) -> (Int, Int)? {
  var across = List<Int>(), along = List<Int>()
  cloth = layout.cloth
  for (first, first_side) in places_of(layout, seam.first) {
    for (second, second_side) in places_of(layout, seam.second) {
      if (first_side != second_side) != seam.joins_opposites { continue }
      across.push(off_by(first.across - second.across, cloth.repeat_across, cloth.shrinkage_across))
      along.push(off_by(first.along - second.along, cloth.repeat_along, cloth.shrinkage_along))
    }
  }

  (most_across, most_along) = (try across.max(), try along.max())
  (
    if seam.stripes == :cross { 0 } else { most_across },
    if seam.stripes == :long { 0 } else { most_along },
  )
}

// Each verdict is true, and a seam is only off for a reason. It may be if it closes a loop. Across
// the cloth, two pieces on the fold make a loop too, and a wide piece may not reach its stripe.
fn expect_fair_verdicts(layout: Layout) {
  folds = layout.pattern.pieces.count((_, piece) => piece.cutting == :on_fold)
  has_room = layout.placed.all(
    it => it.cut.hand == :both
      or spare_width(layout, it) >= layout.cloth.true_across().to_int(:ceiling)
  )
  var groups = [0, 1, 2, 3], has_loop = false
  for seam in layout.pattern.seams {
    (one, other) = (groups[seam.first.piece], groups[seam.second.piece])
    for edit group in groups {
      if group == other { group = one }
    }

    has_loop = has_loop or one == other
    verdict = matching.verdict(layout, seam)
    (across, along) = worst_of(layout, seam) else {
      expect verdict == :unjoined
      continue
    }

    if verdict is :off(_, worst) {
      expect (worst.across.units, worst.along.units) == (across, along)
    } else {
      expect verdict is :matched(_) and (across, along) == (0, 0)
    }

    expect along == 0 or one == other
    expect across == 0 or has_loop or folds > 1 or not has_room
  }
}

fn expect_moves_hold(cloth: Cloth, pattern: Pattern, made: [Move]) {
  var layout = search.lay_out(cloth, pattern)
  expect_can_be_cut(layout, may_be_too_wide: true)
  expect_fair_verdicts(layout)
  for move in made {
    before = copy layout
    in_hand = make(edit layout, move)
    expect_can_be_cut(layout, may_be_too_wide: true)
    expect_fair_verdicts(layout)
    for i, it in before.placed {
      expect i == in_hand or not it.is_pinned or layout.placed[i] == it
    }
  }
}

test "any costume on any cloth can be cut, is fairly flagged, and keeps its pins" (
  cloth: Cloth,
  costume: Costume,
  made: [Move; 6],
) {
  set_time_limit(120s)
  expect_moves_hold(cloth, costume.pattern(), made)
}

test "on any other cloth, a lone pin keeps to the same stretch of it" (
  cloth: Cloth,
  other: Cloth,
  costume: Costume,
  cut: u8,
  is_turned: Bool,
) {
  set_time_limit(120s)
  var before = search.lay_out(cloth, costume.pattern())
  position = cut % before.placed.size
  before = moves.put_down(before, position, spot(0, 2000, is_turned: is_turned))
  after = search.lay_out(other, before.pattern, earlier: before.placed)
  (was, now) = (before.bounds(before.placed[position]), after.bounds(after.placed[position]))
  expect after.placed[position].is_pinned and now.low.along == was.low.along
}

test "whatever the page saves opens just as it was, from the browser or a file" (
  cloth: Cloth,
  costume: Costume,
  made: [Move; 4],
) {
  set_time_limit(120s)
  var layout = search.lay_out(cloth, costume.pattern())
  for move in made {
    _ = make(edit layout, move)
    kept = Project { title: "Any", chorus: Chorus(layout) }
    expect project.read_saved(json.encode(kept.saved())) == kept
    expect project.read_file(json.encode(kept.saved())) == Opened { project: kept, moved: [] }
  }
}

test "however far down the cloth its cuts are put, a costume opens again" (
  cloth: Cloth,
  costume: Costume,
  drags: [(u8, u32); 3],
) {
  set_time_limit(120s)
  var layout = search.lay_out(cloth, costume.pattern())
  for (cut, along) in drags {
    layout = moves.put_down(layout, cut % layout.placed.size, spot(0, along))
    kept = Project { title: "Any", chorus: Chorus(layout) }
    expect project.read_saved(json.encode(kept.saved())) == kept
  }
}

type Few = Int where 1 <= it <= 80

type Change =
  | add(Stretch)
  | remove(size: u8)
  | stretch(size: u8, to: Stretch)
  | count(size: u8, costumes: Few)
  | move(size: u8, made: Move)
  | recloth(Cloth)
  | mark(piece: u8)

// Makes the change, and says which size it was for, if it wasn't for all of them.
fn apply(edit chorus: Chorus, change: Change) -> Int? {
  ids = chorus.sizes.keys()
  id = match change {
    :add(_) => chorus.next_id()
    :remove(size) | :stretch(size, _) | :count(size, _) | :move(size, _) => ids[size % ids.size]
    :recloth(_) | :mark(_) => 0
  }

  match change {
    :add(stretch) => {
      chorus.add_size()
      chorus.enter(id, Entry { ..chorus.size(id).entry, stretch })
    }
    :remove(_) => if ids.size > 1 { chorus.remove_size(id) }
    :stretch(_, stretch) => chorus.enter(id, Entry { ..chorus.size(id).entry, stretch })
    :count(_, costumes) => chorus.enter(id, Entry { ..chorus.size(id).entry, costumes })
    :move(_, move) => {
      var layout = copy chorus.size(id).layout
      _ = make(edit layout, move)
      chorus.place(id, layout.placed)
    }
    :recloth(cloth) => _ = chorus.revise(cloth, copy chorus.pattern)
    :mark(piece) => {
      var marked = copy chorus.pattern
      marked.pieces[1 + Int(piece) % 3].is_same_in_every_size = true
      _ = chorus.revise(copy chorus.cloth, marked)
    }
  }

  if id == 0 { none } else { id }
}

// The slow and plain way to stretch a point, in hundredths of a millimetre.
fn stretched_by_hand(drawn: Piece, point: geometry.Point, stretch: Stretch) -> geometry.Point {
  if drawn.is_same_in_every_size { return point }
  places = [point.across * stretch.width, point.along * stretch.length].map(
    it => it / 100 + if it % 100 >= 50 { 1 } else { 0 }
  )
  at(places[0], places[1])
}

fn expect_stretched(made: Pattern, drawn: Pattern, stretch: Stretch) {
  expect made.allowance == drawn.allowance and made.seams.size == drawn.seams.size
  for id, it in drawn.pieces {
    expect made.piece(id).corners == it.corners.map(corner => Corner {
      ..corner,
      at: stretched_by_hand(it, corner.at, stretch),
    })
  }

  for i, seam in drawn.seams {
    for (was, now) in [(seam.first, made.seams[i].first), (seam.second, made.seams[i].second)] {
      wanted = stretched_by_hand(drawn.piece(was.piece), was.at, stretch)
      outline = made.piece(was.piece).outline()
      off = distance_outside(outline, wanted)
      expect distance_outside(outline, now.at) <= 2.0
      expect if off <= 2.0 { now.at == wanted } else { now.at.distance_to(wanted) < off + 1.0 }
    }
  }
}

// The order, in tenths of a metre, from counting each size's repeats off one at a time, and trying
// every costume on the stock and off it.
fn order_by_hand(chorus: Chorus, stock: Stock) -> Int? {
  cloth = chorus.cloth
  shrunk = cloth.repeat_along.units * (10_000 - cloth.shrinkage_along.units)
  var in_all = 0, on_stock = Set.of([0])
  for _, size in chorus.sizes {
    laid = size.layout
    if laid.placed.any(it => spare_width(laid, it) < 0) { return none }
    if laid.pattern.pieces.any((_, it) => geometry.crosses_itself(it.outline())) { return none }
    var repeats = 0
    while repeats * shrunk < laid.length() * millimetre { repeats += 1 }
    for _ in 0..size.entry.costumes {
      in_all += repeats
      for used in copy on_stock {
        if (1 + used + repeats) * cloth.repeat_along.units <= stock.units * 10_000 {
          _ = on_stock.add(used + repeats)
        }
      }
    }
  }

  var left = in_all
  for used in on_stock { left = min(left, in_all - used) }
  if left == 0 {
    0
  } else {
    ((1 + left) * cloth.repeat_along.units).ceil_div(100 * 100_000)
  }
}

test "after any change, each size has the current pattern, and the order and the flags cover all" (
  cloth: Cloth,
  costume: Costume,
  second: Stretch,
  changes: [Change; 4],
  extra: u8,
) {
  set_time_limit(120s)
  var chorus = Chorus(search.lay_out(cloth, costume.pattern()))
  for change in [Change.add(second)] + changes[..] {
    before = copy chorus
    changed = apply(edit chorus, change)
    for id, size in chorus.sizes {
      expect changed is none or id == changed or size == before.size(id)
      expect size.layout.cloth == chorus.cloth
      expect_stretched(size.layout.pattern, chorus.pattern, size.entry.stretch)
      if size != before.sizes.get(id) { expect_can_be_cut(size.layout, may_be_too_wide: true) }
    }

    for metres in [0, 1, 3, 8, 20, 60] {
      stock = Stock.units(metres * (10_000 + 37 * Int(extra)))
      expect purchase.purchase(chorus, :metric, stock: stock)?.parts == order_by_hand(chorus, stock)
    }

    off = [0, 1, 2].count(i => {
      chorus.sizes.any((_, it) => worst_of(it.layout, it.layout.pattern.seams[i]) != (0, 0))
    })

    expect flags.flagged_seams(chorus) == off
  }

  kept = Project { title: "Any", chorus }
  expect project.read_file(json.encode(kept.saved())) == Opened { project: kept, moved: [] }
}
