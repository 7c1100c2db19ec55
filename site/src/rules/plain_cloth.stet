// An estimate of how much more the plaid takes than plain cloth would. No order depends on it.
import ./chorus { Chorus }
import ./cloth { Cloth }
import ./exact { Exact }
import ./purchase { Allotment }
import ./stretching { Stretch }

// How much more a costume takes off the bolt than it would in plain cloth that shrinks as much.
// `unmatched` is the length of a layout that ignores the seams. Plain cloth could use this layout
// too, if that search did worse.
pub fn extra_for_matching(each: Allotment, bolt: Cloth, unmatched: Int) -> Exact {
  plain = min(unmatched, each.laid)
  plain_on_bolt = (plain * 10_000).ceil_div(cloth.share_left(bolt.shrinkage_along))
  extra = each.length.to_int(:ceiling) - plain_on_bolt

  // It's only an estimate, so it's given to the nearest centimetre.
  Exact((extra + 5) / 10 * 10)
}

// The same for every costume of every size. It's none until each size has its `unmatched` length.
pub fn extra_for_chorus(chorus: Chorus, unmatched: Map<Stretch, Int>) -> Exact? {
  var extra = Exact(0)
  for _, it in chorus.sizes {
    each = extra_for_matching(try it.each, chorus.cloth, try unmatched.get(it.entry.stretch))
    extra += each * it.entry.costumes
  }

  extra
}
