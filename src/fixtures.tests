// Helpers that several modules' tests share.
import ./cluster { NodeId }
import ./grid { Cell, Shape }
import ./layout { Layout }

pub fn cell(row: Size, column: Size) -> Cell { Cell { grid: 0, row, column } }

pub fn node(rack: Size, slot: Size) -> NodeId { NodeId { rack, slot } }

// Reads a drawing of grid 0, with a text for each row. "b2" is rack 1's node 2, and "--" is lost.
pub fn drawn(rows: [Str]) -> Layout {
  var layout = Layout.empty(0, Shape { rows: rows.size, columns: rows[0].words().count() })
  for row, text in rows {
    for column, name in text.words().list() {
      if name != "--" {
        layout.place(cell(row, column), node(name[0] - 'a', name[1] - '0'))
      }
    }
  }

  layout
}
