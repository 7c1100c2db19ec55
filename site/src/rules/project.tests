import ./cloth { Cloth }
import ./helpers { at, chorus_of, entry, laid_at, pattern_of, plaid, rectangle, seam, spot }
import ./matching
import ./moves
import ./old_saves { gown_before_sizes, gown_before_stock, panels_before_exact_repeats }
import ./samples

fn saved_pair() -> Text {
  pieces = [rectangle(100, 200, cutting: :pair), rectangle(100, 200, cutting: :on_fold)]
  pattern = pattern_of(pieces, allowance: 10, seams: [seam(1, at(0, 0), 2, at(100, 0))])
  spots = [spot(180, 10), spot(-180, 10), spot(0, 490, is_turned: true)]
  json.encode(Project { title: "Pair", chorus: Chorus(laid_at(plaid(), pattern, spots)) }.saved())
}

fn from_file(text: Str) -> Project? { read_file(text)?.project }

fn read_edited(from: Str, to: Str) -> Project? {
  expect saved_pair().contains(from)
  from_file(saved_pair().replace(from, to))
}

test "a project reads back as it was saved" {
  for sample in [samples.womens_chorus(), samples.mens_chorus()] {
    expect from_file(json.encode(sample.saved())) == sample and not sample.has_own_pattern()
  }

  expect from_file(saved_pair())?.has_own_pattern() == true
}

test "a file with a flagged seam opens at the length that it was saved with" {
  // The first panel fills the width, so it can't follow the second to the selvage.
  pieces = [rectangle(980, 200), rectangle(100, 200), rectangle(860, 200)]
  pattern = pattern_of(pieces, allowance: 10, seams: [seam(1, at(40, 0), 2, at(0, 0))])
  spots = [spot(-490, 10), spot(-490, 310), spot(-370, 310)]
  layout = moves.with_pins(laid_at(plaid(is_one_way: true), pattern, spots), _ => true)
  expect layout.length() == 520 and matching.flag_count(layout) == 1

  kept = Project { title: "Flagged", chorus: Chorus(layout) }
  expect from_file(json.encode(kept.saved()))?.chorus.size(1).layout.length() == 520
  expect from_file(json.encode(kept.saved())) == kept
}

test "a costume still opens after a piece has been taken a kilometre down the cloth" {
  layout = laid_at(plaid(), pattern_of([rectangle(100, 200)], allowance: 10), [spot(0, 10)])
  kept = Project { title: "Far", chorus: Chorus(moves.put_down(layout, 0, spot(0, 1_000_001))) }
  expect read_saved(json.encode(kept.saved())) == kept
}

test "a file that breaks a rule isn't read" {
  expect read_edited(`"is_one_way":false`, `"is_one_way":true`) is none
  expect read_edited(`"across":0,"along":490`, `"across":5,"along":490`) is none
  expect read_edited(`"hand":"right"`, `"hand":"left"`) is none
  expect read_edited(`"copies":1`, `"copies":2`) is none
  expect read_edited(`"repeat_along":100`, `"repeat_along":0`) is none
  expect read_edited(`"first":{"piece":1`, `"first":{"piece":9`) is none
  expect read_edited(`"along":200`, `"along":9000000000000000000`) is none
  expect read_edited(`"along":490`, `"along":-9000000000000000000`) is none
}

test "cuts that overlap in a file are moved apart" {
  read = read_edited(`"along":490`, `"along":90`) else panic("it breaks no rule")
  expect read.chorus.size(1).layout.placed[2].spot == spot(0, 290, is_turned: true)
}

test "a paired point that was saved beside its piece is brought onto it" {
  (from, to) =
    (`"piece":2,"at":{"across":100,"along":0}`, `"piece":2,"at":{"across":900,"along":50}`)
  for read in [read_edited(from, to), read_saved(saved_pair().replace(from, to))] {
    expect read?.chorus.pattern.seams[0].second.at == at(100, 50)
  }
}

test "a file's piece on the fold has to have an edge there" {
  expect read_edited(`"at":{"across":0,"along":200}`, `"at":{"across":5,"along":200}`) is none
}

test "a costume in the browser is only moved if it can't be cut as it lies" {
  for (from, to) in [
    (`"along":490`, `"along":90`),
    (`"along":10}`, `"along":-500}`),
    (`"across":180`, `"across":480`),
  ] {
    expect read_saved(saved_pair().replace(from, to)) == read_edited(from, to)
    expect can_be_ordered(read_saved(saved_pair().replace(from, to)))
  }

  off_its_stripe = saved_pair().replace(`"along":490`, `"along":495`)
  expect read_saved(off_its_stripe)?.chorus.size(1).layout.placed[2].spot.at.along == 495
  too_wide =
    off_its_stripe.replace(`"width":1000`, `"width":600`).replace(`"across":100`, `"across":300`)
  expect read_saved(too_wide) is not none and not can_be_ordered(read_saved(too_wide))
}

fn can_be_ordered(read: Project?) -> Bool {
  project = read else panic("it breaks no rule")
  purchase.purchase(project.chorus, :metric) is not none
}

test "the gown can be ordered, wherever its cuts were said to be" (
  spots: [(i16, i16, Bool); 11],
  pins: u16,
) {
  var gown = samples.womens_chorus()
  var placed = copy gown.chorus.size(1).layout.placed
  for i, (across, along, is_turned) in spots {
    placed[i].spot = spot(across, along, is_turned: is_turned)
    placed[i].is_pinned = (pins >> i) % 2 == 1
  }

  gown.chorus.place(1, placed)
  text = json.encode(gown.saved())
  expect can_be_ordered(read_saved(text)) and can_be_ordered(from_file(text))
}

test "a cloth that was saved in whole millimetres and thousandths reads as it was" {
  saved = `{"title":"Old","layout":{"cloth":{"width":1500,"repeat_along":152,"repeat_across":70,`
    + `"shrinkage_along":35,"shrinkage_across":300,"is_one_way":true},"pattern":{},"placed":[]}}`
  opened = read_saved(saved) else panic("it breaks no rule")
  expect opened.chorus.cloth == Cloth {
    width: 1500,
    repeat_along: 152,
    repeat_across: 70,
    shrinkage_along: 3.5,
    shrinkage_across: 30,
    is_one_way: true,
  }

  expect read_saved(json.encode(opened.saved())) == opened
}

test "a file's cuts only move onto the true stripes if its repeats were whole millimetres" {
  for title in [`"Panels"`, `"stet_version"`] {
    expect read_file(panels_before_exact_repeats.replace(`"Panels"`, title))?.moved == [1]
  }

  // The pocket is half a centimetre off its stripe, in each later form.
  for later in [gown_before_sizes, gown_before_stock] {
    opened =
      read_file(later.replace(`"along":2056`, `"along":2051`)) else panic("it breaks no rule")
    expect opened.moved == [] and matching.flag_count(opened.project.chorus.size(1).layout) == 1
  }
}

test "the gown as it was saved before there were sizes opens with one, as drawn" {
  for read in [read_saved(gown_before_sizes), from_file(gown_before_sizes)] {
    expect read == samples.womens_chorus() and read?.chorus.entries() == [entry("As drawn", 24)]
  }
}

test "the gown as it was saved before there was a stock opens with none" {
  for read in [read_saved(gown_before_stock), from_file(gown_before_stock)] {
    expect read == samples.womens_chorus() and read?.stock == 0
  }
}

test "a stock is saved exactly, and a blank costume has none" (stock: Stock) {
  bare = laid_at(plaid(), pattern_of([], allowance: 10), [])
  kept = Project { title: "Stocked", chorus: Chorus(bare), stock }
  expect from_file(json.encode(kept.saved())) == kept and kept.emptied().stock == 0
}

test "a file whose stock is past its limits isn't read" {
  expect read_edited(`"stock":0.0000`, `"stock":1000`)?.stock == 1000
  expect ["-1", "1000.0001"].all(it => read_edited(`"stock":0.0000`, `"stock":` + it) is none)
}

fn saved_sizes(count: Int) -> Text {
  panel = laid_at(plaid(), pattern_of([rectangle(100, 200)], allowance: 10), [spot(0, 500)])
  entries = List.filled_by(count, i => entry("S{i}", 1 + i, 100, 100 + i))
  json.encode(Project { title: "Sizes", chorus: chorus_of(panel, entries) }.saved())
}

test "a file whose sizes break a rule isn't read" {
  expect from_file(saved_sizes(6))?.chorus.costumes() == 21
  for (from, to) in [
    (`"S1"`, `"s0"`),
    (`"S1"`, `" "`),
    (`"costumes":2`, `"costumes":0`),
    (`"costumes":2`, `"costumes":482`),
    (`"length":101`, `"length":151`),
    (`"sizes":[`, `"sizes":[],"others":[`),
    (
      `"sizes":[`,
      `"sizes":[[7,{"entry":{},"placed":[{"cut":{"piece":1,"hand":"left","number":0},`
        + `"spot":{"at":{"across":0,"along":10}}}]}],`,
    ),
  ] {
    expect saved_sizes(6).contains(from) and from_file(saved_sizes(6).replace(from, to)) is none
  }
}

test "a piece that's edited in a file is stretched for every size, and moved onto its cloth" {
  edited =
    saved_sizes(2).replace(`"across":100`, `"across":980`).replace(`"along":200`, `"along":300`)
  read = from_file(edited) else panic("it breaks no rule")
  expect read.chorus.sizes.map((_, it) => it.layout.length()) == [810, 323] and can_be_ordered(read)
}
