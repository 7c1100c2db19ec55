// The figures that the buyer came for.
import ../rules/purchase { Purchase }
import ../workroom

pub view Summary() {
  if workroom.order is some(order) { <Figures order={order}/> }
}

view Figures(order: Purchase) {
  live units = workroom.units
  live costumes = workroom.current.costumes

  <dl class="figures">
    <div id="to-buy" class="lead">
      <dt>"Length to buy"</dt>
      <dd>{@units.order_text(order.parts)}</dd>
      <dd>
        "for {@costumes.with_noun("costume", "costumes")}"
        if workroom.current.price is some(price) {
          ", costing {purchase.money_text(price.cost_of(order.parts, @units))}"
        }
      </dd>
    </div>
    <div id="per-costume">
      <dt>"Each costume"</dt>
      <dd>{@units.long_text(order.per_costume)}</dd>
      <dd>"{order.repeats.with_noun("repeat", "repeats")}, before shrinking"</dd>
    </div>
  </dl>
}
