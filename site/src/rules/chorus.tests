import ./helpers { chorus_of, entry, laid_at, pattern_of, plaid, rectangle, spot }
import ./moves

// The panel is loosely laid as drawn, so that it would move if it were laid out again.
fn three_sizes() -> Chorus {
  loose = laid_at(plaid(), pattern_of([rectangle(500, 1000)], allowance: 10), [spot(0, 700)])
  chorus_of(loose, [entry("As drawn", 12), entry("Small", 5, 90, 96), entry("Large", 7, 110, 108)])
}

fn lengths(chorus: Chorus) -> List<Int> { chorus.sizes.map((_, it) => it.layout.length()) }
fn names(chorus: Chorus) -> List<Text> { chorus.sizes.map((_, it) => it.entry.name) }

test "a change to the cloth or the pattern reaches every size" {
  var chorus = three_sizes()
  expect lengths(chorus) == [1710, 980, 1100]
  expect chorus.revise(plaid(), pattern_of([rectangle(500, 3000)], allowance: 10)) == [1, 2, 3]
  expect lengths(chorus) == [3020, 2900, 3260]
  expect chorus.revise(plaid(is_one_way: true), copy chorus.pattern) == [1, 2, 3]
  expect chorus.sizes.all((_, it) => it.layout.cloth.is_one_way)
}

test "a piece's name moves nothing, and its mark only moves the sizes that stretch it" {
  var chorus = three_sizes(), pattern = copy three_sizes().pattern
  pattern.pieces[1].name = "Train"
  expect chorus.revise(plaid(), pattern) == []
  expect chorus.sizes.all((_, it) => it.layout.pattern.piece(1).name == "Train")
  pattern.pieces[1].is_same_in_every_size = true
  expect chorus.revise(plaid(), pattern) == [2, 3] and lengths(chorus) == [1710, 1020, 1020]
}

test "a pin is one size's own, and outlasts new percentages" {
  var chorus = three_sizes()
  chorus.place(2, moves.put_down(chorus.size(2).layout, 0, spot(0, 300)).placed)
  chorus.enter(2, entry("Small", 5, 90, 80))
  expect lengths(chorus) == [1710, 1110, 1100]
  expect chorus.sizes.map((_, it) => it.layout.placed[0].is_pinned) == [false, true, false]
}

test "a size's name and costumes move nothing" {
  var chorus = three_sizes()
  chorus.enter(1, entry("AS DRAWN", 488))
  expect chorus.size(1).layout == three_sizes().size(1).layout and chorus.costumes() == 500
}

test "a size that breaks a rule is refused, and nothing changes" {
  var chorus = three_sizes()
  chorus.enter(1, entry("Élancée", 12))
  before = copy chorus
  expect chorus.enter(2, entry(" \u{a0}", 5)) fails Refusal.blank_name
  expect chorus.enter(2, entry("large", 5)) fails Refusal.name_taken
  expect chorus.enter(2, entry("éLANCÉE", 5)) fails Refusal.name_taken
  expect chorus.enter(2, entry("Small", 482)) fails Refusal.too_many_costumes
  expect chorus == before
  chorus.enter(2, entry("Small", 481))
  expect chorus.add_size() fails Refusal.too_many_costumes
}

test "an added size has a free name and comes last, and there are one to six" {
  var chorus = three_sizes()
  chorus.enter(3, entry("size 3", 7))
  chorus.remove_size(1)
  chorus.add_size()
  expect chorus.size(1).entry == entry("Size 4", 1, 100, 100)
  for _ in 0..3 { chorus.add_size() }
  expect names(chorus) == ["Small", "size 3", "Size 4", "Size 5", "Size 6", "Size 7"]
  expect chorus.add_size() fails Refusal.too_many_sizes
  for id in 1..=5 { chorus.remove_size(id) }
  expect chorus.remove_size(6) fails Refusal.no_size
}
