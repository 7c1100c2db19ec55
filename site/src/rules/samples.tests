import ./cloth { Repeat, Shrinkage }
import ./matching
import ./measures { expect_matched }
import ./moves
import ./packer
import ./purchase

test "the first sample has no overlaps, and no flags" {
  expect packer.settle(gown_layout()) == gown_layout() and matching.flag_count(gown_layout()) == 0
}

test "both samples are on the true stripes" {
  expect_matched(womens_chorus().chorus.size(1).layout)
  expect_matched(mens_chorus().chorus.size(1).layout)
}

test "the gown matches on other cloth, wherever a cut is dragged or turned" {
  for (repeat, shrinkage) in [(Repeat(125), Shrinkage(2.5)), (70, 3)] {
    cloth = Cloth { ..wool, repeat_along: repeat, shrinkage_along: shrinkage }
    var layout = search.lay_out(cloth, sample_patterns.gown())
    expect_matched(layout)
    for position in 0..layout.placed.size {
      spot = layout.placed[position].spot
      far_end = Point { ..spot.at, along: layout.length() + 350 }
      layout = moves.put_down(layout, position, Spot { ..spot, at: far_end })
      expect_matched(layout)
      layout = moves.turn(layout, position)
      expect_matched(layout)
    }
  }
}

test "a pin in any size is work that a blank costume would lose" {
  var open = womens_chorus()
  open.chorus.add_size()
  expect not would_lose_work(open, open.emptied())
  open.chorus.place(2, moves.with_pins(open.chorus.size(2).layout, _ => true).placed)
  expect would_lose_work(open, open.emptied())
}

test "a stock is work, unless the next costume has the same" {
  open = Project { ..womens_chorus(), stock: 4.6 }
  for next in [open.emptied(), womens_chorus(), mens_chorus(), Project { ..open, stock: 4.7 }] {
    expect would_lose_work(open, next)
  }

  expect not would_lose_work(open, open) and not would_lose_work(womens_chorus(), open)
}

test "the gown takes 65.5 m at most, and the waistcoat and trews 48.2 m" {
  for (sample, tenths) in [(womens_chorus(), 655), (mens_chorus(), 482)] {
    expect purchase.purchase(sample.chorus, :metric) is some(order) and order.parts <= tenths
  }
}
