// Which seams match across the cloth, when pieces are nearly as wide as it is.
import ./cloth { Cloth }
import ./helpers { at, is_on_stripes, pattern_of, rectangle, seam, spot }
import ./layout { Layout }
import ./moves
import ./pattern { Pattern, Seam }
import ./piece { Piece }
import ./search

// A wide piece can move this many millimetres across the cloth.
type Play = Int where 0 <= it <= 10
type Panel = on_fold | narrow | wide(Play)

fn Panel.piece(self) -> Piece {
  match self {
    :on_fold => rectangle(50, 50, cutting: :on_fold)
    :narrow => rectangle(50, 50)
    :wide(play) => rectangle(280 - play, 50)
  }
}

type Id = Int where 1 <= it <= 4
type Pairing { first: Id, second: Id, across: Play }

fn Pairing.seam(self) -> Seam {
  Seam { ..seam(@first, at(@across, 0), @second, at(0, 0)), stripes: :long }
}

fn costume(panels: [Panel], pairings: [Pairing]) -> Pattern {
  pattern_of(panels.map(it => it.piece()), seams: pairings.map(it => it.seam()))
}

// The slow and plain way, for a repeat of 10 mm on 30 cm cloth. It lists every way to put the
// pieces across the cloth, and each seam in turn keeps those that suit it, if there are any.
fn due_to_match(panels: [Panel], seams: [Seam]) -> List<Bool> {
  var ways: List<List<Int>> = [[]]
  for panel in panels {
    places = match panel {
      :on_fold => List.filled(1, 0)
      :narrow => List.filled_by(10, i => i)
      :wide(play) => List.filled_by(play + 1, i => i - 140)
    }

    ways = ways.flat_map(way => places.map(place => way + [place]))
  }

  var due = List<Bool>()
  for it in seams {
    (first, second, gap) = (it.first.piece - 1, it.second.piece - 1, it.first.at.across)
    suited = ways.filter(way => (way[first] + gap - way[second]) % 10 == 0)
    due.push(not suited.is_empty())
    if not suited.is_empty() { ways = suited }
  }

  due
}

type Move = drag(cut: Id, across: i8, is_turned: Bool) | nudge(cut: Id, is_up: Bool) | shorten

fn after(layout: Layout, move: Move) -> Layout {
  match move {
    :drag(cut, across, is_turned) =>
      moves.put_down(layout, cut - 1, spot(2 * Int(across), 300, is_turned: is_turned))
    :nudge(cut, is_up) => moves.nudge(layout, cut - 1, at(if is_up { 1 } else { -1 }, 0), 1)
    :shorten => search.tighten(layout, 1, effort: :quick)
  }
}

fn matched(layout: Layout) -> List<Bool> {
  expect not layout.placed.any(it => layout.overhangs(it))
  layout.pattern.seams.map(it => is_on_stripes(layout, it))
}

test "a seam matches across just if the width and the earlier seams let it, after any move" (
  panels: [Panel; 4],
  pairings: [Pairing; 4],
  made: [Move; 4],
) {
  set_time_limit(120s)
  pattern = costume(panels, pairings)
  due = due_to_match(panels, pattern.seams)
  var layout = search.lay_out(Cloth { width: 300, repeat_along: 10, repeat_across: 10 }, pattern)
  expect matched(layout) == due
  for move in made {
    layout = after(layout, move)
    expect matched(layout) == due
  }
}
