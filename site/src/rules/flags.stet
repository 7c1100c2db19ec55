// The seams that are flagged in any size, which is what the figures count.
import ./chorus { Chorus }
import ./layout { Layout }
import ./matching { is_matched }

// It's a whole layout that has no flag.
spec fn is_all_matched(layout: Layout) -> Bool {
  every seam in layout.pattern.seams { is_matched(layout, seam) }
}

spec fn is_matched_in_every_size(chorus: Chorus, index: Int) -> Bool {
  every _, size in chorus.sizes {
    size.layout.pattern.seams.get(index) is some(seam) and is_matched(size.layout, seam)
  }
}

// A seam that's flagged in several sizes counts once.
pub fn flagged_seams(chorus: Chorus) -> Int {
  claim result
    == range_list(0, chorus.pattern.seams.size).count(i => not is_matched_in_every_size(chorus, i))
  claim (result == 0) == every _, size in chorus.sizes { is_all_matched(size.layout) }

  var count = 0
  for i, _ in chorus.pattern.seams {
    invariant count == range_list(0, i).count(done => not is_matched_in_every_size(chorus, done))
    invariant count >= 0
      and (count == 0) == every done in 0..i { is_matched_in_every_size(chorus, done) }

    if chorus.sizes.any((_, it) => matching.is_flagged(it.layout, it.layout.pattern.seams[i])) {
      count += 1
    }
  }

  count
}

// The names of the sizes that have a flag.
pub fn flagged_sizes(chorus: Chorus) -> List<Text> {
  claim result
    == chorus.sizes.values().filter(it => not is_all_matched(it.layout)).map(it => it.entry.name)

  chorus.sizes.values().filter(it => matching.flag_count(it.layout) > 0).map(it => it.entry.name)
}
