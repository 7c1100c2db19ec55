// The sheet that goes to the supplier and the cutter: the sums, the layout and the cut list.
import fields
import icons { Icon }
import extra/data_table
import ../rules/exact { Exact }
import ../rules/layout { Layout, Placed }
import ../rules/matching
import ../rules/purchase { Allotment, Purchase }
import ../rules/units
import ../workroom
import ./bolt
import ./cut_shape { CutShape, CutTag }
import ./reminder_list { ReminderList }
import ./seam_cards { SeamCards }
import ./seam_marks { SeamMarks }
import ./words

pub view OrderSheet() {
  if workroom.order is some(order) and workroom.size.each is some(each) {
    <Sheet order={order} each={each}/>
  } else {
    <p class="empty">"There's no order until there are pieces, and they all fit the cloth."</p>
  }
}

view Sheet(order: Purchase, each: Allotment) {
  flags = matching.flag_count(workroom.layout)

  <article class="sheet">
    <header>
      <h2>
        "Order {workroom.units.order_text(order.parts)}"<small>{workroom.current.title}</small>
      </h2>
      <button class="small primary" on.click={Window.print()}>
        <Icon name={icons.printer}/>"Print"
      </button>
    </header>
    <p id="cloth-ordered">{describe_cloth()}</p>
    if flags > 0 {
      <p class="alert danger">
        "{flags.with_noun("seam is", "seams are")} flagged, and won't match if it's cut like this."
      </p>
    }
    <ReminderList/>
    <Sums order={order} each={each}/>
    <div class="diagram">
      <Diagram layout={workroom.layout} repeats={each.repeats}/>
      <bolt.Notes layout={workroom.layout} repeats={each.repeats} units={workroom.units}/>
    </div>
    <p class="hint">
      "Shrink the cloth first, and cut it in one layer, right side up. Put the fold down the middle of a main stripe, and measure from the middle of a main cross stripe. Distances are to the nearest edge of the seam allowance. "
      "The top selvage is taken to be {workroom.units.short_text(workroom.cloth.half_width())} from the fold. If yours isn't, chalk a line there, and measure from that."
    </p>
    <CutList/>
    <SeamCards layout={workroom.layout}/>
  </article>
}

fn describe_cloth() -> Text {
  (cloth, shown) = (workroom.cloth, workroom.units)
  kind = if cloth.is_one_way { "One-way plaid" } else { "Two-way plaid" }
  repeat = "{shown.repeat_text(cloth.repeat_along)} along and {shown.repeat_text(cloth.repeat_across)} across"
  "{kind}, {shown.short_text(cloth.width)} wide, with a repeat of {repeat}."
}

view Sums(order: Purchase, each: Allotment) {
  (cloth, shown, costumes) = (workroom.cloth, workroom.units, workroom.chorus.costumes())

  <dl class="sums">
    <Line
      label="The layout, on shrunk cloth"
      amount={shown.long_text(Exact(workroom.layout.length()))}
    />
    <Line
      label="Up to {each.repeats.with_noun("whole repeat", "whole repeats")}, so that every costume is cut alike"
      amount={shown.long_text(cloth.true_along() * each.repeats)}
    />
    <Line
      label="The same repeats on the bolt, before {units.shrinkage_number(cloth.shrinkage_along)}% shrinkage"
      amount={shown.long_text(each.length)}
    />
    <Line
      label="For {costumes.with_noun("costume", "costumes")}"
      amount={shown.long_text(order.for_costumes)}
    />
    <Line
      label="With one more repeat, to find the first stripe"
      amount={shown.long_text(order.needed)}
    />
    <Line class="total" label="To buy, rounded up" amount={shown.order_text(order.parts)}/>
    if workroom.current.price is some(price) {
      <Line
        label="At {purchase.money_text(price.cents_per(shown))} a {shown.word}"
        amount={purchase.money_text(price.cost_of(order.parts, shown))}
      />
    }
  </dl>
}

view Line(label: Str, amount: Str, ...div) {<div ...><dt>{label}</dt><dd>{amount}</dd></div>}

view Diagram(layout: Layout, repeats: Int) {
  frame = bolt.frame_for(layout)

  <svg
    viewBox={frame.view_box()}
    font-size={1.3 * frame.hundredth()}
    role="img"
    aria-label="Cutting layout"
  >
    <bolt.Bolt layout={layout} frame={frame} units={workroom.units}/>
    <bolt.EndLine layout={layout} repeats={repeats} frame={frame}/>
    <bolt.Fold frame={frame}/>
    for placed in layout.placed key placed.cut { <CutShape layout={layout} placed={placed}/> }
    for placed in layout.placed key placed.cut {
      <CutTag layout={layout} placed={placed} size={1.2 * frame.hundredth()}/>
    }
    <SeamMarks layout={layout} selected={none} size={frame.hundredth()}/>
  </svg>
}

// A cut's distances are from the cloth's end, and from the selvage at the top of the diagram.
pub data CutRow { id: Int, name: Text, lie: Text, from_end: Int, from_selvage: Int }
pub CutRow is fields.Fields

fn row_for(layout: Layout, id: Int, placed: Placed) -> CutRow {
  bounds = layout.bounds(placed)
  way = if placed.spot.is_turned { "Turned" } else { "Head first" }
  CutRow {
    id,
    name: words.cut_name(layout.pattern, placed.cut),
    lie: if placed.cut.hand == :both { "{way}, on the fold" } else { way },
    from_end: bounds.low.along,
    from_selvage: layout.cloth.half_width() - bounds.high.across,
  }
}

view CutList() {
  live placed = workroom.layout.placed
  live rows = List.filled_by(@placed.size, i => row_for(workroom.layout, i, @placed[i]))
  live columns = [
    data_table.column("name", "Cut"),
    data_table.column("lie", "Lies"),
    data_table.column("from_end", "From the end"),
    data_table.column("from_selvage", "From the top selvage"),
  ]

  live list = data_table.table(@rows, row => "{row.id}", @columns, is_paged: false)

  <data_table.Table table={@list} label="Cut list">
    view cell(row, field) {
      match field {
        "from_end" => "{workroom.units.short_text(row.from_end)}"
        "from_selvage" => "{workroom.units.short_text(row.from_selvage)}"
        else => "{@list.cell_text(row, field)}"
      }
    }
  </data_table.Table>
}
