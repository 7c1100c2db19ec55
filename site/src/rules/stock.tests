fn lots_of(sizes: [(Size, Size)]) -> List<Lot> {
  sizes.map(((costumes, repeats)) => Lot { costumes, repeats })
}

test "only whole costumes are cut, and no more than there are" {
  expect [0, 75, 76, 229, 9999].map(room => fullest(lots_of([(10, 76)]), room).counts[0])
    == [0, 0, 1, 3, 10]
}

test "the fullest choice needn't begin with the longest, or with the shortest" {
  lots = lots_of([(2, 10), (3, 7)])
  expect fullest(lots, 14).counts == [0, 2] and fullest(lots, 20).counts == [2, 0]
  expect fullest(lots, 18).counts == [1, 1] and fullest(lots, 30).counts == [2, 1]
}

test "of sizes that take the same, the earlier is cut first" {
  expect fullest(lots_of([(6, 76), (4, 76)]), 7 * 76).counts == [6, 1]
}

type Few = Int where 1 <= it <= 4
type Repeats = Int where 1 <= it <= 30

test "no choice uses more of the room" (sizes: [(Few, Repeats); 4], room: u8) {
  lots = sizes.map(((costumes, repeats)) => Lot { costumes, repeats })
  var totals: List<Int> = [0]
  for lot in lots {
    totals = totals.flat_map(it => List.filled_by(lot.costumes + 1, n => it + n * lot.repeats))
  }

  found = fullest(lots, room)
  expect found.end == totals.filter(it => it <= room).max()
  expect found.end == [0, 1, 2, 3].sum(i => found.counts[i] * lots[i].repeats)
  expect [0, 1, 2, 3].all(i => 0 <= found.counts[i] <= lots[i].costumes)
}
