import ./helpers { chorus_of, entry, laid_at, pattern_of, plaid, polygon, rectangle, spot }

test "the widest size that can't be cut comes first, and its width comes before its flaw" {
  // It loses its edge on the fold at 70% long, and is too wide for the cloth from 123% wide.
  pointed = polygon([(0, 5), (400, 0), (400, 100), (0, 6)], cutting: :on_fold)
  drawn = laid_at(plaid(), pattern_of([pointed], allowance: 10), [spot(0, 10)])
  sizes = [entry("M", 1), entry("Short", 1, 100, 70), entry("Stout", 1, 125, 70)]
  expect stoppage(chorus_of(drawn, sizes[..1])) is none
  expect stoppage(chorus_of(drawn, sizes[..2]))
    == Stoppage { size: "Short", obstacle: :spoilt("Panel", :no_fold_edge), other_sizes: [] }
  expect stoppage(chorus_of(drawn, sizes))
    == Stoppage { size: "Stout", obstacle: :too_wide("Panel", 1020), other_sizes: ["Short"] }
}

test "cuts that overlap are an obstacle too" {
  pair = pattern_of([rectangle(100, 900, cutting: :pair)], allowance: 10)
  overlapping = laid_at(plaid(), pair, [spot(10, 10), spot(-9, 10)])
  expect stoppage(Chorus(overlapping))?.obstacle == :misplaced
}
