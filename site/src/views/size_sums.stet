// The order sheet's table of what each size takes.
import fields
import extra/data_table
import ../rules/chorus { CostumeSize, SizeId }
import ../rules/exact { Exact }
import ../workroom

// `layout` is on shrunk cloth, and `on_bolt` is for all of the size's costumes.
pub data SizeRow {
  id: Int,
  name: Text,
  width: Int,
  length: Int,
  layout: Int,
  repeats: Int,
  costumes: Int,
  on_bolt: Exact,
}

pub SizeRow is fields.Fields

fn sums_for(id: SizeId, size: CostumeSize) -> SizeRow? {
  (entry, each) = (size.entry, try size.each)
  SizeRow {
    id,
    name: entry.name,
    width: entry.stretch.width,
    length: entry.stretch.length,
    layout: size.layout.length(),
    repeats: each.repeats,
    costumes: entry.costumes,
    on_bolt: each.length * entry.costumes,
  }
}

pub view SizeSums() {
  live rows = workroom.chorus.sizes.filter_map((id, size) => sums_for(id, size))
  live columns = [
    data_table.column("name", "Size"),
    data_table.column("width", "Width"),
    data_table.column("length", "Length"),
    data_table.column("layout", "Layout"),
    data_table.column("repeats", "Repeats"),
    data_table.column("costumes", "Costumes"),
    data_table.column("on_bolt", "On the bolt"),
  ]

  live list = data_table.table(@rows, row => "{row.id}", @columns, is_paged: false)

  <data_table.Table table={@list} label="Sums for each size" class="size-sums">
    view cell(row, field) {
      match field {
        "width" | "length" => "{@list.cell_text(row, field)}%"
        "layout" => "{workroom.units.long_text(Exact(row.layout))}"
        "on_bolt" => "{workroom.units.long_text(row.on_bolt)}"
        else => "{@list.cell_text(row, field)}"
      }
    }
  </data_table.Table>
}
