// Cloth that the buyer has already, and which costumes to cut from it.

// These are to a tenth of a millimetre, which is exact for eighths of a yard.
pub type Metres = Decimal(4)

// It's one length, as it came off the bolt.
pub type Stock = Metres where 0 <= it <= 1000

pub const max_stock: Stock = 1000

// The costumes of one size, and how many repeats each of them takes.
pub data Lot { costumes: Size, repeats: Size } where repeats > 0

// A choice has a number of costumes for each lot, which is no more than the lot has.
pub spec fn is_choice(counts: [Int], lots: [Lot]) -> Bool {
  counts.size == lots.size and every i, count in counts { 0 <= count <= lots[i].costumes }
}

pub spec fn repeats_of(counts: [Int], lots: [Lot]) -> Int {
  if counts.is_empty() or lots.is_empty() { return 0 }
  counts[0] * lots[0].repeats + repeats_of(counts[1..], lots[1..])
}

// These costumes take the repeats from `start` up to `end`.
pub data Filling { counts: List<Int>, start: Int, end: Int }

// The choice that uses the most of `room` repeats. Taking the longest first wouldn't do, since two
// short costumes may use more than a long one.
pub fn fullest(lots: [Lot], room: Size) -> Filling {
  claim is_choice(result.counts, lots) and result.end == repeats_of(result.counts, lots) <= room
  claim every other: List<Int> {
    if is_choice(other, lots) and repeats_of(other, lots) <= room {
      repeats_of(other, lots) <= result.end
    }
  }

  fill(lots, List.filled_by(room + 1, place => if place == 0 { some(0) } else { none }))
}

// `reached` has an entry for each place in the room, which is none unless earlier lots can end just
// there. These lots go on from one of those places, as far as they can.
fn fill(lots: [Lot], reached: [Int?]) -> Filling {
  if lots.is_empty() {
    end = reached.find_last_where(it => it is not none) else panic("0 is always reached")
    return Filling { counts: [], start: end, end }
  }

  fewest = fewest_to_reach(lots[0], reached)
  later = fill(lots[1..], fewest)
  count = fewest[later.start] else panic("they start at a place that's reached")
  Filling {
    counts: [count] + later.counts,
    start: later.start - count * lots[0].repeats,
    end: later.end,
  }
}

// For each place, the fewest of the lot's costumes that lead there from one that's `reached`.
fn fewest_to_reach(lot: Lot, reached: [Int?]) -> List<Int?> {
  var fewest = List<Int?>()
  for place, earlier in reached {
    if earlier is not none {
      fewest.push(0)
    } else if place >= lot.repeats
        and fewest[place - lot.repeats] is some(count)
        and count < lot.costumes {
      fewest.push(count + 1)
    } else {
      fewest.push(none)
    }
  }

  fewest
}
