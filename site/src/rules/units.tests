test "lengths are written as a cutter would" {
  expect [1500, 155, 0, -5].map(it => Units.metric.number(it)) == ["150", "15.5", "0", "-0.5"]
  expect [1524, 108, 16, 76].map(it => Units.imperial.number(it)) == ["60", "4 1/4", "5/8", "3"]
  expect Units.metric.long_text(2720) == "2.72 m" and Units.metric.long_text(2005) == "2.005 m"
  expect Units.imperial.long_text(914.4) == "1.00 yd"
    and Units.imperial.long_text(914.5) == "1.01 yd"
  expect Units.metric.order_text(655) == "65.5 m" and Units.imperial.order_text(22) == "2 3/4 yd"
}

test "lengths are read with decimals, fractions or their unit" {
  expect ["15.5", " 15,5 ", "15.5 cm", "15 1/2"].all(it => Units.metric.read(it) == 155)
  expect ["4.25", "4 1/4", "17/4in"].all(it => Units.imperial.read(it) == 108)
  for text in [
    "", ".", "wide", "-4", "1e9", "4 5", "1/0", "1,200", "4 in", "99999999999999999999",
  ] {
    expect Units.metric.read(text) is none
  }
}

test "what's typed is what's shown" (count: u16) {
  expect Units.metric.read(Units.metric.number(count)) == Int(count)
  typed = fraction(count, 16)
  expect Units.imperial.read(typed).map(it => Units.imperial.number(it)) == typed
}

fn repeat_in(shown: Units, typed: Str, units: Units) -> Text? {
  units.read_repeat(typed).map(it => shown.repeat_number(it))
}

test "every repeat in millimetres or thirty-seconds is kept, and shown as it was typed" {
  for count in 10..=1000 {
    expect Units.metric.read_repeat(tenths(count))?.units == count * 100_000
    expect repeat_in(:metric, tenths(count), :metric) == tenths(count)
  }

  for count in 12..=1260 {
    expect Units.imperial.read_repeat(fraction(count, 32))?.units == count * 79_375
    expect repeat_in(:imperial, fraction(count, 32), :imperial) == fraction(count, 32)
  }
}

test "a repeat has decimals where it needs them, and keeps to its limits" {
  expect repeat_in(:imperial, "15.2", :metric) == "5.9843"
  expect repeat_in(:imperial, "6.1", :imperial) == "6.1"
  expect repeat_in(:metric, "6 1/16", :imperial) == "15.39875"
  expect repeat_in(:metric, "4 1/3", :imperial) == "11.006667"
  expect ["0", "0.9", "100.1", "999999999"].all(it => Units.metric.read_repeat(it) is none)
}

test "a shrinkage is kept as it's typed, or refused" {
  expect ["2.25", "2 1/4%", "2,25 %"].all(it => read_shrinkage(it) == 2.25)
  expect ["2.245", "3 1/3", "30.01", ""].all(it => read_shrinkage(it) is none)
  expect shrinkage_number(0) == "0" and shrinkage_number(30) == "30"
}

test "a sign in the middle of a shrinkage doesn't run its digits together" {
  expect read_shrinkage("1%5") is none
}

test "a length that's halfway between two millimetres goes up" {
  expect ["7.5", "7 1/2", "22.5", "32.5"].map(it => Units.imperial.read(it)) == [191, 191, 572, 826]
  expect ["1.05", "1.15", "16.15", "1.1499999"].map(it => Units.metric.read(it))
    == [11, 12, 162, 11]
}

// Each part of a number has nine characters at most, and these make the largest products.
const longest_parts = ["999999999", ".00000001", "9.9999999", "1.0000000"]

test "the longest numbers are read without overflow" {
  (whole, top, bottom) = (each(longest_parts), each(longest_parts), each(longest_parts))
  text = "{whole} {top}/{bottom}"
  expect (Units.imperial.read(text) is none) == (bottom == ".00000001")
  _ = (Units.imperial.read_repeat(text), read_shrinkage(text))
}

test "a stock is read in metres or yards, and keeps to its limits" {
  expect ["4.6", "4,6", " 4.6 m", "4 3/5"].all(it => Units.metric.read_stock(it) == 4.6)
  expect ["3 3/8", "3.375 yd"].all(it => Units.imperial.read_stock(it) == 3.0861)
  expect ["", "  ", "0"].all(it => Units.metric.read_stock(it) == 0)
  expect Units.metric.read_stock("1000") == 1000 and Units.imperial.read_stock("1093.6133") == 1000
  expect Units.imperial.read_stock("1093 5/8") is none
  for text in ["-1", "plenty", "1000.01", "1000.0001", "1,000", "m", "460 cm", "5 yd"] {
    expect Units.metric.read_stock(text) is none
  }
}

fn stock_in(shown: Units, typed: Str, units: Units) -> Text? {
  units.read_stock(typed).map(it => shown.stock_number(it))
}

test "a stock in eighths or hundredths of a yard is shown as it was typed" {
  for count in 0..=800 {
    expect Units.imperial.read_stock(fraction(count, 8))?.units == count * 1143
    expect stock_in(:imperial, fraction(count, 8), :imperial) == fraction(count, 8)
    decimal = "{count / 100}.{(count % 100).zero_pad(2)}".without_trailing_zeros()
    expect count % 25 == 0 or stock_in(:imperial, decimal, :imperial) == decimal
  }

  expect stock_in(:metric, "3 3/8", :imperial) == "3.0861"
  expect ["4.6", "1000"].map(it => stock_in(:imperial, it, :metric)) == ["5.0306", "1093.6133"]
}

test "any stock reads back as it's shown" (stock: Stock, units: Units) {
  expect units.read_stock(units.stock_text(stock)) == stock
}
