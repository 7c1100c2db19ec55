// The sheet that goes to the supplier and the cutter: the sums, and each size's layout and cut
// list.
import icons { Icon }
import ../rules/chorus { CostumeSize, SizeId }
import ../rules/flags
import ../rules/purchase { Purchase }
import ../workroom
import ./cut_list { CutList }
import ./diagram { Diagram }
import ./reminder_list { ReminderList }
import ./seam_cards { SeamCards }
import ./size_sums { SizeSums }
import ./sums { Sums }

pub view OrderSheet() {
  if workroom.order is some(order) {
    <Sheet order={order}/>
  } else {
    <p class="empty">"There's no order until there are pieces, and they all fit the cloth."</p>
  }
}

view Sheet(order: Purchase) {
  flagged = flags.flagged_seams(workroom.chorus)
  has_sizes = not workroom.chorus.is_just_as_drawn()

  <article class="sheet">
    <header>
      <h2>
        if order.parts == 0 {
          "Nothing to buy"
        } else {
          "Order {workroom.units.order_text(order.parts)}"
        }
        <small>{workroom.current.title}</small>
      </h2>
      <button class="small primary" on.click={Window.print()}>
        <Icon name={icons.printer}/>"Print"
      </button>
    </header>
    <p id="cloth-ordered">{describe_cloth()}</p>
    if flagged > 0 {
      place = if has_sizes { " in {flags.flagged_sizes(workroom.chorus).join(", ")}" } else { "" }
      <p class="alert danger">
        "{flagged.with_noun("seam is", "seams are")} flagged{place}, and won't match if it's cut like this."
      </p>
    }
    <ReminderList/>
    if has_sizes { <SizeSums/> }
    <Sums order={order}/>
    for id, size in workroom.chorus.sizes key id {
      <SizeSheet id={id} size={size} is_named={has_sizes}/>
    }
  </article>
}

// What the cutter needs for one size.
view SizeSheet(id: SizeId, size: CostumeSize, is_named: Bool) {
  (each, stretch) = (size.each else return, size.entry.stretch)

  <section class="size-sheet" class.named={is_named}>
    if is_named {
      <h3>
        {size.entry.name}
        <small>
          "{size.entry.costumes.with_noun("costume", "costumes")}, {stretch.width}% wide and {stretch.length}% long"
        </small>
      </h3>
    }
    <Diagram layout={size.layout} repeats={each.repeats}/>
    <p class="hint">
      "Shrink the cloth first, and cut it in one layer, right side up. Put the fold down the middle of a main stripe, and measure from the middle of a main cross stripe. Distances are to the nearest edge of the seam allowance. "
      "The top selvage is taken to be {workroom.units.short_text(workroom.cloth.half_width())} from the fold. If yours isn't, chalk a line there, and measure from that."
    </p>
    <CutList
      layout={size.layout}
      label={if is_named { "Cut list for {size.entry.name}" } else { "Cut list" }}
    />
    <SeamCards size={id} layout={size.layout}/>
  </section>
}

fn describe_cloth() -> Text {
  (cloth, units) = (workroom.cloth, workroom.units)
  kind = if cloth.is_one_way { "One-way plaid" } else { "Two-way plaid" }
  repeat = "{units.repeat_text(cloth.repeat_along)} along and {units.repeat_text(cloth.repeat_across)} across"
  "{kind}, {units.short_text(cloth.width)} wide, with a repeat of {repeat}."
}
