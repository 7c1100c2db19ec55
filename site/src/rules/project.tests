import ./cloth { Cloth }
import ./helpers { at, laid_at, pattern_of, plaid, rectangle, seam, spot }
import ./samples

fn saved_pair() -> Text {
  pieces = [rectangle(100, 200, cutting: :pair), rectangle(100, 200, cutting: :on_fold)]
  pattern = pattern_of(pieces, seams: [seam(1, at(0, 0), 2, at(100, 0))])
  spots = [spot(180, 10), spot(-180, 10), spot(0, 490, is_turned: true)]
  json.encode(Project { title: "Pair", layout: laid_at(plaid(), pattern, spots) })
}

fn read_edited(from: Str, to: Str) -> Project? {
  expect saved_pair().contains(from)
  read_file(saved_pair().replace(from, to))
}

test "a project reads back as it was saved" {
  for sample in [samples.womens_chorus(), samples.mens_chorus()] {
    expect read_file(json.encode(sample)) == sample and not sample.has_own_pattern()
  }

  expect read_file(saved_pair())?.has_own_pattern() == true
}

test "a file that breaks a rule isn't read" {
  expect read_edited(`"is_one_way":false`, `"is_one_way":true`) is none
  expect read_edited(`"across":0,"along":490`, `"across":5,"along":490`) is none
  expect read_edited(`"hand":"right"`, `"hand":"left"`) is none
  expect read_edited(`"copies":1`, `"copies":2`) is none
  expect read_edited(`"repeat_along":100`, `"repeat_along":0`) is none
  expect read_edited(`"first":{"piece":1`, `"first":{"piece":9`) is none
  expect read_edited(`"along":200`, `"along":9000000000000000000`) is none
  expect read_edited(`"along":490`, `"along":-9000000000000000000`) is none
}

test "cuts that overlap in a file are moved apart" {
  read = read_edited(`"along":490`, `"along":90`) else panic("it breaks no rule")
  expect read.layout.placed[2].spot == spot(0, 290, is_turned: true)
}

test "a cloth that was saved in whole millimetres and thousandths reads as it was" {
  saved = `{"title":"Old","layout":{"cloth":{"width":1500,"repeat_along":152,"repeat_across":70,`
    + `"shrinkage_along":35,"shrinkage_across":300,"is_one_way":true},"pattern":{},"placed":[]}}`
  opened = read_saved(saved) else panic("it breaks no rule")
  expect opened.layout.cloth == Cloth {
    width: 1500,
    repeat_along: 152,
    repeat_across: 70,
    shrinkage_along: 3.5,
    shrinkage_across: 30,
    is_one_way: true,
  }

  expect read_saved(json.encode(opened)) == opened
}
