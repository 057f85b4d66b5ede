// Everything that lies on the bedrock. Each part keeps its own rules, so any module may change it.
import ./cover { Cover }
import ./dust { Dust }
import ./grid { Cell, above, below, cell_at, column_of, row_of, rows }
import ./snow { Snowpack }
import ./stones { Stones }

// With this many grains, a cell of loose dust stops a ray. With fewer it's only a stain.
pub const opaque_grains = dust.capacity / 2

pub data Field { snow: Snowpack = Snowpack(), dust: Dust = Dust(), stones: Stones = Stones() }

pub fn Field.is_solid(self, cell: Cell) -> Bool {
  claim result == (@snow.cells[cell] > 0 or @stones.covering[cell] != 0)

  @snow.has(cell) or @stones.covers(cell)
}

pub fn Field.casts_shade(self, cell: Cell) -> Bool {
  claim result == (@snow.cells[cell] > 0 or @stones.covering[cell] != 0 or @dust.cells[cell] >= 8)

  @is_solid(cell) or @dust.cells[cell] >= opaque_grains
}

// Dust that's neither frozen into snow nor inside a stone.
pub spec fn Field.has_loose_dust(self, cell: Cell) -> Bool {
  @dust.cells[cell] > 0 and @snow.cells[cell] == 0 and @stones.covering[cell] == 0
}

// The cell that a heap of dust lies on, or the cell itself if it's solid.
pub fn Field.under_dust(self, cell: Cell) -> Cell {
  claim column_of(result) == column_of(cell) and result >= cell
  claim if @is_solid(cell) { result == cell }

  // It goes down through loose dust alone, and through all of it.
  claim every row in row_of(cell)..row_of(result) { @has_loose_dust(cell_at(column_of(cell), row)) }
  claim not @has_loose_dust(result) or row_of(result) == rows - 1

  var lowest = cell
  while not @is_solid(lowest) and @dust.cells[lowest] > 0 { lowest = below(lowest) else break }
  lowest
}

// The loose grains that are stacked on a cell, up to the first gap, snow or stone.
pub spec fn Field.heap_on(self, cell: Cell) -> Int {
  decreases cell
  claim result >= 0

  over = above(cell) else return 0
  if @has_loose_dust(over) { @dust.cells[over] + @heap_on(over) } else { 0 }
}

// The dust that's in a cell and heaped on top of it.
pub fn Field.cover_on(self, cell: Cell) -> Cover {
  claim result == min(@dust.cells[cell] + @heap_on(cell), 32)

  var grains: Cover = @dust.cells[cell], top = cell
  while grains < cover.blanket
      and above(top) is some(next)
      and not @is_solid(next)
      and @dust.cells[next] > 0 {
    invariant min(grains + @heap_on(top), cover.blanket)
      == min(@dust.cells[cell] + @heap_on(cell), cover.blanket)

    grains = min(grains + @dust.cells[next], cover.blanket)
    top = next
  }

  grains
}
