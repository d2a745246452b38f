// Every corner, with the radius that it asked for and the one that it got.
import fields
import extra/data_table { column }
import ../rules/outline { Outline }
import ../rules/words { corner_name, edge_name }
import ../state/editor

data CornerRow { index: Int, name: Text, asked: F64, fitted: F64, fitted_text: Text, edge: Text }
CornerRow is fields.Fields

pub view CornerTable() {
  live columns = [
    column("name", "Corner", width: 80),
    column("asked", "Asked", width: 80),
    column("fitted", "Fitted", width: 80),
    column("edge", "Edge", sortable: false, width: 80),
  ]
  live table =
    data_table.table(rows_of(editor.fitted), row => "{row.index}", @columns, is_paged: false)

  <data_table.Table table={@table} label="Corners" cards={false} style.max-height="24rem">
    view cell(row, field) {
      match field {
        "name" => <button
          class="link"
          aria-label="Select corner {row.name}"
          on.click={editor.select(row.index)}
        >
          {row.name}
        </button>
        "fitted" => "{row.fitted_text}"
        else => "{@table.cell_text(row, field)}"
      }
    }
  </data_table.Table>
}

fn rows_of(outline: Outline) -> List<CornerRow> {
  List.filled_by(outline.corners.size, index => {
    corner = outline.corners[index]
    edge = corner.squeeze.map(squeeze => edge_name(squeeze.edge, outline.corners.size)) else ""
    CornerRow {
      index,
      name: corner_name(index),
      asked: F64(corner.asked),
      fitted: corner.radius(),
      fitted_text: corner.radius_text(),
      edge,
    }
  })
}
