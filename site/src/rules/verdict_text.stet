// A seam's verdict, in the words that its card gives.
import ./layout { Layout }
import ./matching { Join, Jump, is_joined, is_matched, is_worst }
import ./pattern { Seam }
import ./units { Units }

pub fn describe(layout: Layout, seam: Seam, units: Units) -> Text {
  spec has_join = any join: Join { is_joined(layout.placed, seam, join) }
  claim (result == "Matched") == is_matched(layout, seam)
  claim (result == "No mirror image to join") == not has_join
  claim if has_join and not is_matched(layout, seam) {
    any worst: Jump {
      is_worst(layout, seam, worst) and tells_of(result, worst, units)
    }
  }

  match matching.verdict(layout, seam) {
    :matched(_) => "Matched"
    :unjoined => "No mirror image to join"
    :off(_, worst) => describe_jump(worst, units)
  }
}

// The text names each way that the stripes jump, with a figure that reads as that distance.
spec fn tells_of(text: [u8], jump: Jump, units: Units) -> Bool {
  opaque
  (along, across) = (units.rounded_number(jump.along), units.rounded_number(jump.across))
  unit = if units == :metric { "cm" } else { "in" }
  units.shows(along, jump.along.units)
    and units.shows(across, jump.across.units)
    and text
      == if jump.across == 0 {
        "Off by {along} {unit} along"
      } else if jump.along == 0 {
        "Off by {across} {unit} across"
      } else {
        "Off by {along} {unit} along and {across} {unit} across"
      }
}

fn describe_jump(jump: Jump, units: Units) -> Text {
  proved require 0 <= jump.along < 1000 and 0 <= jump.across < 1000
  claim tells_of(result, jump, units) and result.starts_with("Off")

  along = "{units.rounded_number(jump.along)} {units.short} along"
  across = "{units.rounded_number(jump.across)} {units.short} across"
  if jump.across == 0 { return "Off by {along}" }
  if jump.along == 0 { "Off by {across}" } else { "Off by {along} and {across}" }
}
