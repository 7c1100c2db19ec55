// The sample costumes, with their cloth.
import ./chorus { Chorus }
import ./cloth { Cloth }
import ./cuts { Spot }
import ./geometry { Point }
import ./layout { Layout, Placed }
import ./money { Price }
import ./project { Project }
import ./sample_patterns
import ./search

const wool = Cloth {
  width: 1500,
  repeat_along: 160,
  repeat_across: 140,
  shrinkage_along: 3,
  shrinkage_across: 2,
}

pub fn womens_chorus() -> Project {
  Project {
    title: "Lucia di Lammermoor, women's chorus",
    chorus: Chorus(gown_layout(), 24),
    price: Price { cents: 6800, per: :metric },
  }
}

pub fn mens_chorus() -> Project {
  cloth = Cloth {
    width: 1400,
    repeat_along: 120,
    repeat_across: 120,
    shrinkage_along: 4,
    shrinkage_across: 2,
    is_one_way: true,
  }

  Project {
    title: "Lucia di Lammermoor, men's chorus",
    chorus: Chorus(search.lay_out(cloth, sample_patterns.waistcoat_and_trews()), 20),
    price: Price { cents: 7400, per: :metric },
    tartan: :hunting,
  }
}

// Whether the open costume has anything that somebody entered, which the next would take away.
pub fn would_lose_work(open: Project, next: Project) -> Bool {
  has_pin = open.chorus.sizes.any((_, size) => size.layout.placed.any(it => it.is_pinned))
  if open.has_own_pattern() or has_pin { return true }
  [womens_chorus(), mens_chorus()].all(sample => {
    is_lost(open.chorus.cloth, sample.chorus.cloth, next.chorus.cloth)
      or is_lost(
        open.chorus.pattern.allowance, sample.chorus.pattern.allowance,
        next.chorus.pattern.allowance,
      )
      or is_lost(open.chorus.entries(), sample.chorus.entries(), next.chorus.entries())
      or is_lost(open.stock, sample.stock, next.stock)
      or is_lost(open.price, sample.price, next.price)
      or (open.title != "" and is_lost(open.title, sample.title, next.title))
  })
}

fn is_lost<T: Equal>(entry: T, in_sample: T, in_next: T) -> Bool {
  entry != in_sample and entry != in_next
}

// A long search found these spots. They're written out so that a first visit needn't wait for one.
fn gown_layout() -> Layout {
  spots = [
    (0, 2201, true), (-244, 2511, true), (246, 2511, true), (-20, 1680, true), (20, 1680, true),
    (0, 1035, true), (-720, 52, false), (720, 52, false), (-380, 2121, true), (380, 2121, true),
    (443, 2056, true),
  ]
  gown = sample_patterns.gown()
  var placed = List<Placed>()
  for i, cut in cuts.cuts_of(gown.pieces) {
    (across, along, is_turned) = spots[i]
    placed.push(Placed { cut, spot: Spot { at: Point { across, along }, is_turned } })
  }

  Layout(wool, gown, placed)
}
