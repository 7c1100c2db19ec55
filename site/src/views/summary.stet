// The figures that the buyer came for.
import ../rules/flags
import ../rules/money { money_text }
import ../rules/obstacles { Obstacle, Stoppage }
import ../rules/plain_cloth
import ../rules/purchase { Allotment, Purchase }
import ../unmatched
import ../workroom
import ./reminder_list { ReminderList }

pub view Summary() {
  if workroom.order is some(order) and workroom.size.each is some(each) {
    <dl class="figures">
      <ToBuy order={order}/>
      <div id="per-costume">
        <dt>"Each costume"<InSize/></dt>
        <dd>{workroom.units.long_text(each.length)}</dd>
        <dd>"{each.repeats.with_noun("repeat", "repeats")}, before shrinking"</dd>
      </div>
      <MatchingCost each={each}/>
      <SeamCount/>
    </dl>
  } else if workroom.layout.placed.is_empty() {
    <p class="alert no-figures">
      "There's nothing to cut yet. Draw a piece, and the length to buy appears here."
    </p>
  } else {
    <NoFit/>
  }
  <ReminderList tabindex="0"/>
}

// The shown size, after a figure that's only for that one.
view InSize() {
  if not workroom.chorus.is_just_as_drawn() {
    " in "
    <span class="size-name">{workroom.size.entry.name}</span>
  }
}

view ToBuy(order: Purchase) {
  (costumes, stocked) = (workroom.chorus.costumes(), order.from_stock.sum())
  covered = if order.parts == 0 { costumes } else { costumes - stocked }

  <div id="to-buy" class="lead" class.stocked={workroom.stock > 0} class.enough={order.parts == 0}>
    <dt>"Length to buy"</dt>
    <dd>
      if order.parts == 0 { "Nothing to buy" } else { {workroom.units.order_text(order.parts)} }
    </dd>
    <dd>
      "for {covered.with_noun("costume", "costumes")}"
      if order.parts > 0 and workroom.current.price is some(price) {
        ", costing {money_text(price.cost_of(order.parts, workroom.units))}"
      }
    </dd>
    if workroom.stock > 0 {
      <dd>
        "{workroom.units.stock_text(workroom.stock)} in stock "
        if order.parts == 0 {
          "is enough"
        } else if stocked == 0 {
          "makes none"
        } else {
          "makes {stocked} more"
        }
      </dd>
    }
  </div>
}

view MatchingCost(each: Allotment) {
  <div id="matching-cost">
    <dt>"Extra over plain cloth"</dt>
    if unmatched.lengths.get(workroom.size.entry.stretch) is some(length)
        and plain_cloth.extra_for_chorus(workroom.chorus, unmatched.lengths) is some(in_all) {
      extra = plain_cloth.extra_for_matching(each, workroom.cloth, length)
      <dd>"+{workroom.units.long_text(extra)}"</dd>
      <dd>"each"<InSize/>", about {workroom.units.long_text(in_all)} in all"</dd>
    } else {
      <dd>"…"</dd>
      <dd>"trying it unmatched"</dd>
    }
  </div>
}

view SeamCount() {
  live count = workroom.pattern.seams.size
  live flagged = flags.flagged_seams(workroom.chorus)

  <div id="seam-count" class.flagged={@flagged > 0}>
    <dt>"Seams matched"</dt>
    <dd>"{@count - @flagged} of {@count}"</dd>
    <dd>
      if @count == 0 {
        "no points are paired"
      } else if @flagged == 0 {
        "none flagged"
      } else if workroom.chorus.is_just_as_drawn() {
        "{@flagged} flagged"
      } else {
        "{@flagged} flagged, in {flags.flagged_sizes(workroom.chorus).join(", ")}"
      }
    </dd>
  </div>
}

view NoFit() {
  Stoppage { size, obstacle, other_sizes } = obstacles.stoppage(workroom.chorus) else return

  <p class="alert danger no-figures" role="alert">
    <span>
      if not workroom.chorus.is_just_as_drawn() { "In {size}, " }
      {describe(obstacle)}
      if not other_sizes.is_empty() { " Other sizes that can't be cut: {other_sizes.join(", ")}." }
    </span>
  </p>
}

fn describe(obstacle: Obstacle) -> Text {
  (units, cloth_width) = (workroom.units, 2 * workroom.cloth.half_width())
  match obstacle {
    :too_wide(piece, width) => "{piece} needs {units.short_text(width)} with its seam allowance, and the cloth is {units.short_text(cloth_width)} wide once shrunk. There's no length to buy until it fits."
    :spoilt(piece, flaw) => "{piece} can't be cut once it's stretched. {flaw.advice} There's no length to buy until it can be."
    :misplaced =>
      "Some pieces overlap, or are off the cloth. There's no length to buy until they're moved."
  }
}
