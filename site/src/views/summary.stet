// The figures that the buyer came for.
import ../rules/matching
import ../rules/purchase { Allotment, Purchase }
import ../workroom
import ./reminder_list { ReminderList }

pub view Summary() {
  if workroom.order is some(order) and workroom.size.each is some(each) {
    <dl class="figures">
      <ToBuy order={order}/>
      <div id="per-costume">
        <dt>"Each costume"</dt>
        <dd>{workroom.units.long_text(each.length)}</dd>
        <dd>"{each.repeats.with_noun("repeat", "repeats")}, before shrinking"</dd>
      </div>
      <MatchingCost each={each}/>
      <SeamCount/>
    </dl>
  } else if workroom.layout.placed.is_empty() {
    <p class="alert no-figures">
      "There's nothing to cut yet. Draw a piece, and the length to buy appears here."
    </p>
  } else {
    <NoFit/>
  }
  <ReminderList tabindex="0"/>
}

view ToBuy(order: Purchase) {
  <div id="to-buy" class="lead">
    <dt>"Length to buy"</dt>
    <dd>{workroom.units.order_text(order.parts)}</dd>
    <dd>
      "for {workroom.chorus.costumes().with_noun("costume", "costumes")}"
      if workroom.current.price is some(price) {
        ", costing {purchase.money_text(price.cost_of(order.parts, workroom.units))}"
      }
    </dd>
  </div>
}

view MatchingCost(each: Allotment) {
  <div id="matching-cost">
    <dt>"Extra over plain cloth"</dt>
    if workroom.unmatched_length is some(unmatched) {
      extra = purchase.extra_for_matching(each, workroom.layout, unmatched)
      <dd>"+{workroom.units.long_text(extra)}"</dd>
      <dd>"each, about {workroom.units.long_text(extra * workroom.chorus.costumes())} in all"</dd>
    } else {
      <dd>"…"</dd>
      <dd>"trying it unmatched"</dd>
    }
  </div>
}

view SeamCount() {
  live count = workroom.pattern.seams.size
  live flagged = matching.flag_count(workroom.layout)

  <div id="seam-count" class.flagged={@flagged > 0}>
    <dt>"Seams matched"</dt>
    <dd>"{@count - @flagged} of {@count}"</dd>
    <dd>
      if @count == 0 {
        "no points are paired"
      } else if @flagged == 0 {
        "none flagged"
      } else {
        "{@flagged} flagged"
      }
    </dd>
  </div>
}

view NoFit() {
  live layout = workroom.layout
  live widest = @layout.placed.max_by(it => @layout.bounds(it).width())

  if @widest is some(placed) and @layout.is_too_wide(placed) {
    <p class="alert danger no-figures" role="alert">
      "{@layout.pattern.piece(placed.cut.piece).name} needs {workroom.units.short_text(@layout.bounds(placed).width())} with its seam allowance, and the cloth is {workroom.units.short_text(2 * @layout.cloth.half_width())} wide once shrunk. There's no length to buy until it fits."
    </p>
  } else {
    // Only a fault in the packer could lead here.
    <p class="alert danger no-figures" role="alert">
      "Some pieces overlap, or are off the cloth. There's no length to buy until they're moved."
    </p>
  }
}
