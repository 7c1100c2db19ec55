import ./matching
import ./packer

test "the first sample has no overlaps, and no flags" {
  expect packer.settle(gown_layout()) == gown_layout() and matching.flag_count(gown_layout()) == 0
}
