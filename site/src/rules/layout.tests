import ./helpers { laid_at, pattern_of, plaid, rectangle, spot }

test "a spot that's off the fold, or upside down on one-way cloth, is put right" {
  pattern = pattern_of([rectangle(100, 200, cutting: :on_fold)], allowance: 10)
  proposed = [spot(70, 300, is_turned: true)]
  expect laid_at(plaid(), pattern, proposed).placed[0].spot == spot(0, 300, is_turned: true)
  expect laid_at(plaid(is_one_way: true), pattern, proposed).placed[0].spot == spot(0, 300)
}

test "the length reaches the far side of the last seam allowance" {
  pattern = pattern_of([rectangle(100, 200, cutting: :pair)], allowance: 10)
  expect laid_at(plaid(), pattern, [spot(0, 300), spot(-50, 450, is_turned: true)]).length() == 510
  expect laid_at(plaid(), pattern_of([], allowance: 10), []).length() == 0
}

test "a seam allowance may reach a selvage, but not pass it" {
  pattern = pattern_of([rectangle(100, 200, cutting: :pair)], allowance: 10)
  layout = laid_at(plaid(), pattern, [spot(390, 10), spot(-391, 10)])
  expect layout.placed.map(it => layout.overhangs(it)) == [false, true]
}

test "a seam allowance may reach the cut end, but not pass it" {
  pattern = pattern_of([rectangle(100, 200, cutting: :pair)], allowance: 10)
  layout = laid_at(plaid(), pattern, [spot(100, 10), spot(-100, 209, is_turned: true)])
  expect layout.placed.map(it => layout.overhangs(it)) == [false, true]
}
