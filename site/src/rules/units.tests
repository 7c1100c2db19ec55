test "lengths are written as a cutter would" {
  expect [1500, 155, 0, -5].map(it => Units.metric.number(it)) == ["150", "15.5", "0", "-0.5"]
  expect [1524, 108, 16, 76].map(it => Units.imperial.number(it)) == ["60", "4 1/4", "5/8", "3"]
  expect Units.metric.long_text(2720) == "2.72 m" and Units.metric.long_text(2005) == "2.005 m"
  expect Units.imperial.long_text(914) == "1.00 yd" and Units.imperial.long_text(915) == "1.01 yd"
  expect Units.metric.order_text(655) == "65.5 m" and Units.imperial.order_text(22) == "2 3/4 yd"
}

test "lengths are read with decimals, fractions or their unit" {
  expect ["15.5", " 15,5 ", "15.5 cm", "15 1/2"].all(it => Units.metric.read(it) == 155)
  expect ["4.25", "4 1/4", "17/4in"].all(it => Units.imperial.read(it) == 108)
  for text in [
    "", ".", "wide", "-4", "1e9", "4 5", "1/0", "1,200", "4 in", "99999999999999999999",
  ] {
    expect Units.metric.read(text) is none
  }
}

test "what's typed is what's shown" (count: u16) {
  expect Units.metric.read(Units.metric.number(count)) == Int(count)
  typed = fraction(count, 16)
  expect Units.imperial.read(typed).map(it => Units.imperial.number(it)) == typed
}
