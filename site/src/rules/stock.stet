// Cloth that the buyer has already, and which costumes to cut from it.

// These are to a tenth of a millimetre, which is exact for eighths of a yard.
pub type Metres = Decimal(4)

// It's one length, as it came off the bolt.
pub type Stock = Metres where 0 <= it <= 1000

pub const max_stock: Stock = 1000

// The costumes of one size, and how many repeats each of them takes.
pub data Lot { costumes: Size, repeats: Size } where repeats > 0

// A choice has a number of costumes for each lot, which is no more than the lot has.
pub spec fn is_choice(counts: [Int], lots: [Lot]) -> Bool {
  counts.size == lots.size and every i, count in counts { 0 <= count <= lots[i].costumes }
}

pub spec fn repeats_of(counts: [Int], lots: [Lot]) -> Int {
  claim if is_choice(counts, lots) { result >= 0 }

  if counts.is_empty() or lots.is_empty() { return 0 }
  counts[0] * lots[0].repeats + repeats_of(counts[1..], lots[1..])
}

// These costumes take the repeats from `start` up to `end`.
pub data Filling { counts: List<Int>, start: Int, end: Int }

// The choice that uses the most of `room` repeats. Taking the longest first wouldn't do, since two
// short costumes may use more than a long one.
pub fn fullest(lots: [Lot], room: Size) -> Filling {
  claim is_choice(result.counts, lots) and result.end == repeats_of(result.counts, lots) <= room
  claim every other: List<Int> {
    if is_choice(other, lots) and repeats_of(other, lots) <= room {
      repeats_of(other, lots) <= result.end
    }
  }

  fill(lots, List.filled_by(room + 1, place => if place == 0 { some(0) } else { none }))
}

// `reached` has an entry for each place in the room, which is none unless earlier lots can end just
// there. These lots go on from one of those places, as far as they can.
fn fill(lots: [Lot], reached: [Int?]) -> Filling {
  claim is_choice(result.counts, lots) and is_reached(reached, result.start)
  claim result.end == result.start + repeats_of(result.counts, lots) < reached.size
  claim every start: Int {
    every other: List<Int> {
      if is_reached(reached, start)
          and is_choice(other, lots)
          and start + repeats_of(other, lots) < reached.size {
        start + repeats_of(other, lots) <= result.end
      }
    }
  }

  if lots.is_empty() {
    end = reached.find_last_where(it => it is not none) else panic("0 is always reached")
    return Filling { counts: [], start: end, end }
  }

  fewest = fewest_to_reach(lots[0], reached)
  later = fill(lots[1..], fewest)

  // Any other choice reaches a place after this lot, from which `later` does at least as well.
  prove every start: Int {
    every other: List<Int> {
      if is_reached(reached, start)
          and is_choice(other, lots)
          and start + repeats_of(other, lots) < reached.size {
        start + repeats_of(other, lots) <= later.end
      }
    }
  } by {
    if is_reached(reached, start)
        and is_choice(other, lots)
        and start + repeats_of(other, lots) < reached.size {
      prove leads_to(start + other[0] * lots[0].repeats, other[0], lots[0], reached)
    }
  }

  count = fewest[later.start] else panic("they start at a place that's reached")
  Filling {
    counts: [count] + later.counts,
    start: later.start - count * lots[0].repeats,
    end: later.end,
  }
}

// For each place, the fewest of the lot's costumes that lead there from one that's `reached`.
fn fewest_to_reach(lot: Lot, reached: [Int?]) -> List<Int?> {
  claim result.size == reached.size and are_fewest(result, lot, reached)

  var fewest = List<Int?>()
  for place, earlier in reached {
    invariant fewest.size == place and are_fewest(fewest, lot, reached)

    // A way here with some costumes is a way to the place before, with one fewer.
    prove every count: Int {
      if count > 0 and leads_to(place, count, lot, reached) {
        leads_to(place - lot.repeats, count - 1, lot, reached)
          and place >= lot.repeats
          and fewest[place - lot.repeats] is some(least)
          and least < count
      }
    }

    if earlier is not none {
      fewest.push(0)
    } else if place >= lot.repeats
        and fewest[place - lot.repeats] is some(count)
        and count < lot.costumes {
      fewest.push(count + 1)
    } else {
      fewest.push(none)
    }
  }

  fewest
}

spec fn is_reached(reached: [Int?], place: Int) -> Bool {
  0 <= place < reached.size and reached[place] is not none
}

spec fn leads_to(place: Int, count: Int, lot: Lot, reached: [Int?]) -> Bool {
  0 <= count <= lot.costumes and is_reached(reached, place - count * lot.repeats)
}

spec fn are_fewest(fewest: [Int?], lot: Lot, reached: [Int?]) -> Bool {
  every place, entry in fewest {
    (if entry is some(count) { leads_to(place, count, lot, reached) }) and every other: Int {
      if leads_to(place, other, lot, reached) { entry is some(count) and count <= other }
    }
  }
}
