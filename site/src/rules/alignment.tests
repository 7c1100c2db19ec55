// Which seams match across the cloth, when pieces are nearly as wide as it is.
import ./cloth { Cloth, Millimetres }
import ./helpers { at, laid_at, pattern_of, rectangle, seam, spot }
import ./layout { Layout }
import ./measures { is_on_stripes }
import ./moves
import ./pattern { Pattern, Seam }
import ./piece { Piece }
import ./search

// A wide piece can move this many millimetres across the cloth.
type Play = Int where 0 <= it <= 10
type Panel = on_fold | narrow | wide(Play)

fn Panel.piece(self) -> Piece {
  match self {
    :on_fold => rectangle(50, 50, cutting: :on_fold)
    :narrow => rectangle(50, 50)
    :wide(play) => rectangle(280 - play, 50)
  }
}

type Id = Int where 1 <= it <= 4
type Pairing { first: Id, second: Id, across: Play }

fn Pairing.seam(self) -> Seam {
  Seam { ..seam(@first, at(@across, 0), @second, at(0, 0)), stripes: :long }
}

fn costume(panels: [Panel], pairings: [Pairing]) -> Pattern {
  pattern_of(panels.map(it => it.piece()), allowance: 10, seams: pairings.map(it => it.seam()))
}

// The slow and plain way, for a repeat of 10 mm on 30 cm cloth. It lists every way to put the
// pieces across the cloth, and each seam in turn keeps those that suit it, if there are any.
fn due_to_match(panels: [Panel], seams: [Seam]) -> List<Bool> {
  var ways: List<List<Int>> = [[]]
  for panel in panels {
    places = match panel {
      :on_fold => List.filled(1, 0)
      :narrow => List.filled_by(10, i => i)
      :wide(play) => List.filled_by(play + 1, i => i - 140)
    }

    ways = ways.flat_map(way => places.map(place => way + [place]))
  }

  var due = List<Bool>()
  for it in seams {
    (first, second, gap) = (it.first.piece - 1, it.second.piece - 1, it.first.at.across)
    suited = ways.filter(way => (way[first] + gap - way[second]) % 10 == 0)
    due.push(not suited.is_empty())
    if not suited.is_empty() { ways = suited }
  }

  due
}

type Move = drag(cut: Id, across: i8, is_turned: Bool) | nudge(cut: Id, is_up: Bool) | shorten

fn after(layout: Layout, move: Move) -> Layout {
  match move {
    :drag(cut, across, is_turned) =>
      moves.put_down(layout, cut - 1, spot(2 * Int(across), 300, is_turned: is_turned))
    :nudge(cut, is_up) => moves.nudge(layout, cut - 1, at(if is_up { 1 } else { -1 }, 0), 1)
    :shorten => search.tighten(layout, 1, effort: :quick)
  }
}

fn matched(layout: Layout) -> List<Bool> {
  expect not layout.placed.any(it => layout.overhangs(it))
  layout.pattern.seams.map(it => is_on_stripes(layout, it))
}

test "a seam matches across just if the width and the earlier seams let it, after any move" (
  panels: [Panel; 4],
  pairings: [Pairing; 4],
  made: [Move; 4],
) {
  set_time_limit(120s)
  pattern = costume(panels, pairings)
  due = due_to_match(panels, pattern.seams)
  var layout = search.lay_out(Cloth { width: 300, repeat_along: 10, repeat_across: 10 }, pattern)
  expect matched(layout) == due
  for move in made {
    layout = after(layout, move)
    expect matched(layout) == due
  }
}

type Hundredths = Int where 1000 <= it <= 2000

// Two wide pieces match if any two of their places do.
test "wide pieces reach each other's stripes if they can, when the repeat isn't whole millimetres" (
  repeat: Hundredths,
  plays: (Play, Play),
  across: Play,
  made: [Move; 4],
) {
  set_time_limit(120s)
  cloth = Cloth { width: 300, repeat_along: 10, repeat_across: Millimetres.units(repeat * 1000) }
  panels = [Panel.wide(plays.0), :wide(plays.1), :narrow, :narrow]
  wide = Seam { ..seam(1, at(100 + across, 0), 2, at(0, 0)), stripes: :long }
  var pattern = costume(panels, [Pairing { first: 3, second: 2, across }])
  pattern.seams.insert(0, wide)
  var can_match = false
  for apart in -plays.1..=plays.0 {
    spots = [spot(apart, 10), spot(0, 10), spot(0, 10), spot(0, 10)]
    can_match = can_match or is_on_stripes(laid_at(cloth, pattern, spots), wide)
  }

  var layout = search.lay_out(cloth, pattern)
  expect matched(layout) == [can_match, true]
  for move in made {
    layout = after(layout, move)
    expect matched(layout) == [can_match, true]
  }
}

test "a seam that a saved pin keeps out of reach gives way to a later one" {
  pairings = [
    Pairing { first: 1, second: 2, across: 0 },
    Pairing { first: 2, second: 3, across: 3 },
  ]
  cloth = Cloth { width: 300, repeat_along: 10, repeat_across: 10 }
  spots = [spot(5, 10), spot(-140, 80), spot(0, 150)]
  saved = laid_at(cloth, costume([:narrow, :wide(0), :narrow], pairings), spots)
  pinned = moves.with_pins(saved, it => it.cut.piece == 1)
  expect matched(search.tighten(pinned, 1, effort: :quick)) == [false, true]
  expect matched(moves.put_down(pinned, 2, spot(50, 150))) == [false, true]
  expect matched(moves.put_down(pinned, 0, spot(5, 10))) == [true, true]
}

test "an arrow takes a cut over the places that its wide partner can't follow it to" {
  cloth = Cloth { width: 1500, repeat_along: 100, repeat_across: 500 }
  pattern = pattern_of([rectangle(1470, 50), rectangle(50, 50)], allowance: 10, seams: [
    seam(1, at(400, 0), 2, at(0, 0)),
  ])
  layout = laid_at(cloth, pattern, [spot(-730, 10), spot(-330, 110)])
  moved = moves.nudge(layout, 1, at(1, 0), 10)
  expect moved.placed[1].spot == spot(160, 110) and matched(moved) == [true]
}
