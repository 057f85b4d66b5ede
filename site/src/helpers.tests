// Small fields for the other tests to start from.
import ./field { Field }
import ./grid { Column, Row, cell_at, columns, rows }
import ./snow

// Fills the columns from `left` up to `right` with snow, from the bedrock to the row `top`.
pub fn add_block(edit field: Field, left: Column, right: Column, top: Row) {
  for row in reverse top..rows {
    for column in left..right { field.snow.lay(cell_at(column, row), snow.full) }
  }
}

pub fn level_field(top: Row) -> Field {
  var field = Field {}
  add_block(edit field, 0, columns, top)
  field
}

// How many cells deep the snow is in a column.
pub fn depth_at(field: Field, column: Column) -> F64 {
  var units = 0
  for row in 0..rows { units += field.snow.cells[cell_at(column, row)] }
  F64(units) / F64(snow.full)
}

// The grains that are inside stones, and aren't frozen in.
pub fn hidden_grains(field: Field) -> Int {
  var total = 0
  for cell, grains in field.dust.cells {
    if field.stones.covers(cell) and not field.snow.has(cell) { total += grains }
  }

  total
}
