// The order sheet's table of where each cut lies.
import fields
import extra/data_table
import ../rules/layout { Layout, Placed }
import ../workroom
import ./words

// A cut's distances are from the cloth's end, and from the selvage at the top of the diagram.
pub data CutRow { id: Int, name: Text, lie: Text, from_end: Int, from_selvage: Int }
pub CutRow is fields.Fields

fn row_for(layout: Layout, id: Int, placed: Placed) -> CutRow {
  bounds = layout.bounds(placed)
  way = if placed.spot.is_turned { "Turned" } else { "Head first" }
  CutRow {
    id,
    name: words.cut_name(layout.pattern, placed.cut),
    lie: if placed.cut.hand == :both { "{way}, on the fold" } else { way },
    from_end: bounds.low.along,
    from_selvage: layout.cloth.half_width() - bounds.high.across,
  }
}

pub view CutList(layout: Layout, label: Str) {
  live rows = List.filled_by(layout.placed.size, i => row_for(layout, i, layout.placed[i]))
  live columns = [
    data_table.column("name", "Cut"),
    data_table.column("lie", "Lies"),
    data_table.column("from_end", "From the end"),
    data_table.column("from_selvage", "From the top selvage"),
  ]

  live list = data_table.table(@rows, row => "{row.id}", @columns, is_paged: false)

  <data_table.Table table={@list} label={label}>
    view cell(row, field) {
      match field {
        "from_end" => "{workroom.units.short_text(row.from_end)}"
        "from_selvage" => "{workroom.units.short_text(row.from_selvage)}"
        else => "{@list.cell_text(row, field)}"
      }
    }
  </data_table.Table>
}
