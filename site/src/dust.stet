// Dust, counted by the grain. Each grain is in the viewer's pouch, in the air or in a cell.
import shading { Vec2 }
import ./grid { Cell, cell_count }

pub const supply = 40_000

// A cell can hold this many grains, whether they're loose or frozen into its snow.
pub const capacity = 16

pub type Grains = Int where 0 <= it <= capacity

// A grain in the air. Its place is in cells, and its velocity in cells for each step.
pub data Mote { at: Vec2, velocity: Vec2 }

pub type Dust {
  pub readonly cells: List<Grains>,
  pub readonly motes: List<Mote>,
  pub readonly pouch: Size,
} where cells.size == cell_count
  // No grain is made or lost.
  claim @cells.sum() + @motes.size + @pouch == supply

pub fn Dust.new() -> Dust {
  Dust { cells: List.filled(cell_count, 0), motes: [], pouch: supply }
}

// Dust that was saved. It's refused unless it has every grain, and no more.
pub fn Dust.restore(take cells: List<Grains>, take motes: List<Mote>, pouch: Size) -> Dust? {
  if cells.size != cell_count or pouch != supply - cells.sum() - motes.size { return none }
  Dust { cells, motes, pouch }
}

pub fn Dust.room_in(self, cell: Cell) -> Grains { capacity - @cells[cell] }

// Throws a grain from the pouch into the air, unless the pouch is empty.
pub fn Dust.throw(edit self, mote: Mote) {
  claim @pouch == max(old @pouch - 1, 0) and @cells == old @cells

  if @pouch == 0 { return }
  @pouch -= 1
  @motes.push(mote)
}

pub fn Dust.move_mote(edit self, index: Size, mote: Mote) {
  claim @pouch == old @pouch

  @motes[index] = mote
}

// The last mote takes this one's index. A mote stays in the air if the cell is full.
pub fn Dust.land_mote(edit self, index: Size, cell: Cell) {
  claim @pouch == old @pouch

  if @cells[cell] == capacity { return }
  @cells[cell] += 1
  _ = @motes.swap_remove(index)
}

// Moves up to `most` grains between cells. Those that don't fit stay where they were.
pub fn Dust.shift(edit self, from: Cell, to: Cell, most: Grains) {
  spec moved = min(most, min(old @cells[from], old @room_in(to)))
  claim from == to
    or @cells[from] == old @cells[from] - moved and @cells[to] == old @cells[to] + moved
  claim every other in 0..cell_count {
    other == from or other == to or @cells[other] == (old @cells)[other]
  }

  grains = min(most, min(@cells[from], @room_in(to)))
  @cells[from] -= grains
  @cells[to] += grains
}

// Puts up to `most` grains straight from the pouch into a cell.
pub fn Dust.place(edit self, cell: Cell, most: Grains) {
  claim @cells[cell] == old @cells[cell] + min(most, min(old @pouch, old @room_in(cell)))

  grains = min(Int(most), min(@pouch, @room_in(cell)))
  @pouch -= grains
  @cells[cell] += grains
}

// Puts all of a cell's dust back in the pouch.
pub fn Dust.gather(edit self, cell: Cell) {
  claim @cells[cell] == 0 and @pouch == old @pouch + old @cells[cell]

  @pouch += @cells[cell]
  @cells[cell] = 0
}
