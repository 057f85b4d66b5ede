// Everything that lies on the bedrock. Each part keeps its own rules, so any module may change it.
import ./cover { Cover }
import ./dust { Dust }
import ./grid { Cell, above, below }
import ./snow { Snowpack }
import ./stones { Stones }

// With this many grains, a cell of loose dust stops a ray. With fewer it's only a stain.
const opaque_grains = dust.capacity / 2

pub data Field { snow: Snowpack = Snowpack(), dust: Dust = Dust(), stones: Stones = Stones() }

pub fn Field.is_solid(self, cell: Cell) -> Bool { @snow.has(cell) or @stones.covers(cell) }

pub fn Field.casts_shade(self, cell: Cell) -> Bool {
  claim if @snow.cells[cell] > 0 or @stones.covering[cell] != 0 or @dust.cells[cell] >= 8 { result }

  @is_solid(cell) or @dust.cells[cell] >= opaque_grains
}

// The cell that a heap of dust lies on, or the cell itself if it's solid.
pub fn Field.under_dust(self, cell: Cell) -> Cell {
  claim result % grid.columns == cell % grid.columns and result >= cell
  claim if @is_solid(cell) { result == cell }

  var lowest = cell
  while not @is_solid(lowest) and @dust.cells[lowest] > 0 { lowest = below(lowest) else break }
  lowest
}

// The dust that's in a cell and heaped on top of it.
pub fn Field.cover_on(self, cell: Cell) -> Cover {
  var grains: Cover = @dust.cells[cell], top = cell
  while grains < cover.blanket
      and above(top) is some(next)
      and not @is_solid(next)
      and @dust.cells[next] > 0 {
    grains = min(grains + @dust.cells[next], cover.blanket)
    top = next
  }

  grains
}
