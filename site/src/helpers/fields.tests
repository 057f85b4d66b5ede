// Small fields for tests to start from, and ways to measure a field.
import ../field { Field }
import ../grid { Cell, Column, Row, above, below, beside, cell_at, cell_count, columns, rows }
import ../slab { Pose }
import ../snow
import ../stones { StoneId }

// Fills the columns from `left` up to `right` with snow, from the bedrock to the row `top`.
pub fn add_block(edit field: Field, left: Column, right: Column, top: Row) {
  for row in reverse top..rows {
    for column in left..right { field.snow.lay(cell_at(column, row), snow.full) }
  }
}

pub fn level_field(top: Row) -> Field {
  var field = Field {}
  add_block(edit field, 0, columns, top)
  field
}

// How many cells deep the snow is in a column.
pub fn depth_at(field: Field, column: Column) -> F64 {
  var units = 0
  for row in 0..rows { units += field.snow.cells[cell_at(column, row)] }
  F64(units) / F64(snow.full)
}

pub fn pose_of(field: Field, id: StoneId) -> Pose {
  field.stones.all[id].pose else panic("The stone is in the pile.")
}

// The cells from the column `left` up to `right`, and from the row `top` up to `bottom`.
pub fn box(left: Column, right: Column, top: Row = 0, bottom: Int = rows) -> List<Cell> {
  width = right - left
  List.filled_by(width * (bottom - top), k => cell_at(left + k % width, top + k / width))
}

// Those of the cells that have no snow or stone in them.
pub fn open_cells(field: Field, cells: [Cell]) -> List<Cell> {
  cells.filter(cell => not field.is_solid(cell))
}

pub fn grains_in(field: Field, cells: [Cell]) -> Int { cells.sum(cell => field.dust.cells[cell]) }

// The grains that are inside stones, and aren't frozen in.
pub fn hidden_grains(field: Field) -> Int {
  var total = 0
  for cell, grains in field.dust.cells {
    if field.stones.covers(cell) and not field.snow.has(cell) { total += grains }
  }

  total
}

// The cells that can be reached from this one without crossing snow, or slipping between corners.
pub fn hollow_at(field: Field, start: Cell) -> List<Cell> {
  var cells = List<Cell>(), is_seen = List.filled(cell_count, false), next: List<Cell> = [start]
  while next.pop() is some(cell) {
    if is_seen[cell] or field.snow.has(cell) { continue }
    is_seen[cell] = true
    cells.push(cell)
    next.extend([beside(cell, -1), beside(cell, 1), above(cell) else cell, below(cell) else cell])
  }

  cells
}
