test "a price is read to the nearest cent" {
  expect ["48.50", "48,5", "1.005", "1,200"].map(it => read_cents(it)) == [4850, 4850, 101, none]
}

test "a price follows the units" {
  price = Price { cents: 5000, per: :metric }
  expect price.cents_per(:metric) == 5000 and price.cents_per(:imperial) == 4572
  expect money_text(price.cost_of(655, :metric)) == "3,275.00"
  expect money_text(price.cost_of(20, :imperial)) == "114.30"
}
