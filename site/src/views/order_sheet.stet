// The sheet that goes to the supplier and the cutter: the sums, and each size's layout and cut
// list.
import fields
import icons { Icon }
import extra/data_table
import ../rules/chorus { CostumeSize, SizeId }
import ../rules/exact { Exact }
import ../rules/flags
import ../rules/layout { Layout, Placed }
import ../rules/money { money_text }
import ../rules/purchase { Purchase }
import ../rules/units
import ../workroom
import ./bolt
import ./cut_shape { CutShape, CutTag }
import ./reminder_list { ReminderList }
import ./seam_cards { SeamCards }
import ./seam_marks { SeamMarks }
import ./words

pub view OrderSheet() {
  if workroom.order is some(order) {
    <Sheet order={order}/>
  } else {
    <p class="empty">"There's no order until there are pieces, and they all fit the cloth."</p>
  }
}

view Sheet(order: Purchase) {
  flagged = flags.flagged_seams(workroom.chorus)
  has_sizes = not workroom.chorus.is_just_as_drawn()

  <article class="sheet">
    <header>
      <h2>
        if order.parts == 0 {
          "Nothing to buy"
        } else {
          "Order {workroom.units.order_text(order.parts)}"
        }
        <small>{workroom.current.title}</small>
      </h2>
      <button class="small primary" on.click={Window.print()}>
        <Icon name={icons.printer}/>"Print"
      </button>
    </header>
    <p id="cloth-ordered">{describe_cloth()}</p>
    if flagged > 0 {
      place = if has_sizes { " in {flags.flagged_sizes(workroom.chorus).join(", ")}" } else { "" }
      <p class="alert danger">
        "{flagged.with_noun("seam is", "seams are")} flagged{place}, and won't match if it's cut like this."
      </p>
    }
    <ReminderList/>
    if has_sizes { <SizeSums/> }
    <Sums order={order}/>
    for id, size in workroom.chorus.sizes key id {
      <SizeSheet id={id} size={size} is_named={has_sizes}/>
    }
  </article>
}

// What the cutter needs for one size.
view SizeSheet(id: SizeId, size: CostumeSize, is_named: Bool) {
  (each, stretch) = (size.each else return, size.entry.stretch)

  <section class="size-sheet" class.named={is_named}>
    if is_named {
      <h3>
        {size.entry.name}
        <small>
          "{size.entry.costumes.with_noun("costume", "costumes")}, {stretch.width}% wide and {stretch.length}% long"
        </small>
      </h3>
    }
    <div class="diagram">
      <Diagram layout={size.layout} repeats={each.repeats}/>
      <bolt.Notes layout={size.layout} repeats={each.repeats} units={workroom.units}/>
    </div>
    <p class="hint">
      "Shrink the cloth first, and cut it in one layer, right side up. Put the fold down the middle of a main stripe, and measure from the middle of a main cross stripe. Distances are to the nearest edge of the seam allowance. "
      "The top selvage is taken to be {workroom.units.short_text(workroom.cloth.half_width())} from the fold. If yours isn't, chalk a line there, and measure from that."
    </p>
    <CutList
      layout={size.layout}
      label={if is_named { "Cut list for {size.entry.name}" } else { "Cut list" }}
    />
    <SeamCards size={id} layout={size.layout}/>
  </section>
}

fn describe_cloth() -> Text {
  (cloth, shown) = (workroom.cloth, workroom.units)
  kind = if cloth.is_one_way { "One-way plaid" } else { "Two-way plaid" }
  repeat = "{shown.repeat_text(cloth.repeat_along)} along and {shown.repeat_text(cloth.repeat_across)} across"
  "{kind}, {shown.short_text(cloth.width)} wide, with a repeat of {repeat}."
}

// `layout` is on shrunk cloth, and `on_bolt` is for all of the size's costumes.
pub data SizeRow {
  id: Int,
  name: Text,
  width: Int,
  length: Int,
  layout: Int,
  repeats: Int,
  costumes: Int,
  on_bolt: Exact,
}

pub SizeRow is fields.Fields

fn sums_for(id: SizeId, size: CostumeSize) -> SizeRow? {
  (entry, each) = (size.entry, try size.each)
  SizeRow {
    id,
    name: entry.name,
    width: entry.stretch.width,
    length: entry.stretch.length,
    layout: size.layout.length(),
    repeats: each.repeats,
    costumes: entry.costumes,
    on_bolt: each.length * entry.costumes,
  }
}

view SizeSums() {
  live rows = workroom.chorus.sizes.filter_map((id, size) => sums_for(id, size))
  live columns = [
    data_table.column("name", "Size"),
    data_table.column("width", "Width"),
    data_table.column("length", "Length"),
    data_table.column("layout", "Layout"),
    data_table.column("repeats", "Repeats"),
    data_table.column("costumes", "Costumes"),
    data_table.column("on_bolt", "On the bolt"),
  ]

  live list = data_table.table(@rows, row => "{row.id}", @columns, is_paged: false)

  <data_table.Table table={@list} label="Sums for each size" class="size-sums">
    view cell(row, field) {
      match field {
        "width" | "length" => "{@list.cell_text(row, field)}%"
        "layout" => "{workroom.units.long_text(Exact(row.layout))}"
        "on_bolt" => "{workroom.units.long_text(row.on_bolt)}"
        else => "{@list.cell_text(row, field)}"
      }
    }
  </data_table.Table>
}

view Sums(order: Purchase) {
  (cloth, shown, costumes) = (workroom.cloth, workroom.units, workroom.chorus.costumes())

  <dl class="sums">
    if workroom.chorus.is_just_as_drawn() and workroom.size.each is some(each) {
      <Line
        label="The layout, on shrunk cloth"
        amount={shown.long_text(Exact(workroom.layout.length()))}
      />
      <Line
        label="Up to {each.repeats.with_noun("whole repeat", "whole repeats")}, so that every costume is cut alike"
        amount={shown.long_text(cloth.true_along() * each.repeats)}
      />
      <Line
        label="The same repeats on the bolt, before {units.shrinkage_number(cloth.shrinkage_along)}% shrinkage"
        amount={shown.long_text(each.length)}
      />
    }
    <Line
      label="For {costumes.with_noun("costume", "costumes")}"
      amount={shown.long_text(order.for_costumes)}
    />
    if workroom.stock > 0 { <StockLines order={order}/> }
    if order.parts == 0 {
      <Line class="total" label="Nothing to buy" amount={shown.order_text(0)}/>
    } else {
      <Line
        label="With one more repeat, to find the first stripe"
        amount={shown.long_text(order.needed)}
      />
      <Line class="total" label="To buy, rounded up" amount={shown.order_text(order.parts)}/>
      if workroom.current.price is some(price) {
        <Line
          label="At {money_text(price.cents_per(shown))} a {shown.word}"
          amount={money_text(price.cost_of(order.parts, shown))}
        />
      }
    }
  </dl>
}

view StockLines(order: Purchase) {
  (shown, stocked) = (workroom.units, order.from_stock.sum())
  (stock, others) = (shown.stock_text(workroom.stock), workroom.chorus.costumes() - stocked)

  if stocked == 0 {
    <Line
      label="The {stock} in stock is too short for a costume and a repeat to find its first stripe"
      amount="−{shown.long_text(0)}"
    />
    return
  }

  <Line
    label="Less {describe_costumes(order.from_stock)} cut from the {stock} in stock, after a repeat to find its first stripe"
    amount="−{shown.difference_text(order.for_costumes, order.for_others)}"
  />
  if others > 0 {
    <Line
      label="For the other {others.with_noun("costume", "costumes")}"
      amount={shown.long_text(order.for_others)}
    />
  }
}

// For example, "3 costumes (2 in Small, 1 in Large)". `counts` has a number for each size.
fn describe_costumes(counts: [Int]) -> Text {
  in_all = counts.sum().with_noun("costume", "costumes")
  if workroom.chorus.is_just_as_drawn() { return in_all }
  var by_size = List<Text>()
  for i, entry in workroom.chorus.entries() {
    if counts[i] > 0 { by_size.push("{counts[i]} in {entry.name}") }
  }

  "{in_all} ({by_size.join(", ")})"
}

view Line(label: Str, amount: Str, ...div) {<div ...><dt>{label}</dt><dd>{amount}</dd></div>}

view Diagram(layout: Layout, repeats: Int) {
  frame = bolt.frame_for(layout)

  <svg
    viewBox={frame.view_box()}
    font-size={1.3 * frame.hundredth()}
    role="img"
    aria-label="Cutting layout"
  >
    <bolt.Bolt layout={layout} frame={frame} units={workroom.units}/>
    <bolt.EndLine layout={layout} repeats={repeats} frame={frame}/>
    <bolt.Fold frame={frame}/>
    for placed in layout.placed key placed.cut { <CutShape layout={layout} placed={placed}/> }
    for placed in layout.placed key placed.cut {
      <CutTag layout={layout} placed={placed} size={1.2 * frame.hundredth()}/>
    }
    <SeamMarks layout={layout} selected={none} size={frame.hundredth()}/>
  </svg>
}

// A cut's distances are from the cloth's end, and from the selvage at the top of the diagram.
pub data CutRow { id: Int, name: Text, lie: Text, from_end: Int, from_selvage: Int }
pub CutRow is fields.Fields

fn row_for(layout: Layout, id: Int, placed: Placed) -> CutRow {
  bounds = layout.bounds(placed)
  way = if placed.spot.is_turned { "Turned" } else { "Head first" }
  CutRow {
    id,
    name: words.cut_name(layout.pattern, placed.cut),
    lie: if placed.cut.hand == :both { "{way}, on the fold" } else { way },
    from_end: bounds.low.along,
    from_selvage: layout.cloth.half_width() - bounds.high.across,
  }
}

view CutList(layout: Layout, label: Str) {
  live rows = List.filled_by(layout.placed.size, i => row_for(layout, i, layout.placed[i]))
  live columns = [
    data_table.column("name", "Cut"),
    data_table.column("lie", "Lies"),
    data_table.column("from_end", "From the end"),
    data_table.column("from_selvage", "From the top selvage"),
  ]

  live list = data_table.table(@rows, row => "{row.id}", @columns, is_paged: false)

  <data_table.Table table={@list} label={label}>
    view cell(row, field) {
      match field {
        "from_end" => "{workroom.units.short_text(row.from_end)}"
        "from_selvage" => "{workroom.units.short_text(row.from_selvage)}"
        else => "{@list.cell_text(row, field)}"
      }
    }
  </data_table.Table>
}
