// The order sheet's sums, from the costumes to the length to buy and its cost.
import ../rules/exact { Exact }
import ../rules/money { money_text }
import ../rules/purchase { Purchase }
import ../rules/units { shrinkage_number }
import ../workroom

pub view Sums(order: Purchase) {
  (cloth, units, costumes) = (workroom.cloth, workroom.units, workroom.chorus.costumes())

  <dl class="sums">
    if workroom.chorus.is_just_as_drawn() and workroom.size.each is some(each) {
      <Line
        label="The layout, on shrunk cloth"
        amount={units.long_text(Exact(workroom.layout.length()))}
      />
      <Line
        label="Up to {each.repeats.with_noun("whole repeat", "whole repeats")}, so that every costume is cut alike"
        amount={units.long_text(cloth.true_along() * each.repeats)}
      />
      <Line
        label="The same repeats on the bolt, before {shrinkage_number(cloth.shrinkage_along)}% shrinkage"
        amount={units.long_text(each.length)}
      />
    }
    <Line
      label="For {costumes.with_noun("costume", "costumes")}"
      amount={units.long_text(order.for_costumes)}
    />
    if workroom.stock > 0 { <StockLines order={order}/> }
    if order.parts == 0 {
      <Line class="total" label="Nothing to buy" amount={units.order_text(0)}/>
    } else {
      <Line
        label="With one more repeat, to find the first stripe"
        amount={units.long_text(order.needed)}
      />
      <Line class="total" label="To buy, rounded up" amount={units.order_text(order.parts)}/>
      if workroom.current.price is some(price) {
        <Line
          label="At {money_text(price.cents_per(units))} a {units.word}"
          amount={money_text(price.cost_of(order.parts, units))}
        />
      }
    }
  </dl>
}

view StockLines(order: Purchase) {
  (units, stocked) = (workroom.units, order.from_stock.sum())
  (stock, others) = (units.stock_text(workroom.stock), workroom.chorus.costumes() - stocked)

  if stocked == 0 {
    <Line
      label="The {stock} in stock is too short for a costume and a repeat to find its first stripe"
      amount="−{units.long_text(0)}"
    />
    return
  }

  <Line
    label="Less {describe_costumes(order.from_stock)} cut from the {stock} in stock, after a repeat to find its first stripe"
    amount="−{units.difference_text(order.for_costumes, order.for_others)}"
  />
  if others > 0 {
    <Line
      label="For the other {others.with_noun("costume", "costumes")}"
      amount={units.long_text(order.for_others)}
    />
  }
}

// For example, "3 costumes (2 in Small, 1 in Large)". `counts` has a number for each size.
fn describe_costumes(counts: [Int]) -> Text {
  in_all = counts.sum().with_noun("costume", "costumes")
  if workroom.chorus.is_just_as_drawn() { return in_all }
  var by_size = List<Text>()
  for i, entry in workroom.chorus.entries() {
    if counts[i] > 0 { by_size.push("{counts[i]} in {entry.name}") }
  }

  "{in_all} ({by_size.join(", ")})"
}

view Line(label: Str, amount: Str, ...div) {<div ...><dt>{label}</dt><dd>{amount}</dd></div>}
