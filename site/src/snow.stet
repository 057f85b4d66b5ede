// The snow in each cell, and the count of what has left it as water and as vapor. Other modules can
// only change these through the methods here, so the rules hold whatever they do.
import ./grid { Cell, above, below, beside, cell_count, columns, row_of }

// A cell that's packed with snow holds this many units.
pub const full = 10_000

// There's enough snow to fill this many rows.
pub const depth = 128
pub const supply = columns * depth * full

// One unit of heat melts one unit of snow, but it takes this many to turn it to vapor. That's why
// the tips, which stand in the dry wind, outlast the hollows.
pub const vapor_cost = 8

pub type Amount = Int where 0 <= it <= full
pub type Total = Int where 0 <= it <= supply
pub type Heat = Int where 0 <= it <= 1_000_000
pub type Percent = Int where 0 <= it <= 100

pub type Snowpack {
  pub readonly cells: List<Amount>,
  pub readonly water: Total,
  pub readonly vapor: Total,
} where cells.size == cell_count
  // Nothing is made or lost.
  claim @cells.sum() + @water + @vapor == supply
  // No snow hangs in the air.
  claim every cell in 0..cell_count { @cells[cell] == 0 or is_held(@cells, cell) }

// It all begins as vapor, and has to be laid down.
pub fn Snowpack.new() -> Snowpack {
  Snowpack { cells: List.filled(cell_count, 0), water: 0, vapor: supply }
}

// Snow that was saved. It's refused if it breaks either rule.
pub fn Snowpack.restore(take cells: List<Amount>, water: Total, vapor: Total) -> Snowpack? {
  claim every pack: Snowpack {
    if pack.cells == cells and pack.water == water and pack.vapor == vapor { result == pack }
  }

  if cells.size != cell_count or cells.sum() + water + vapor != supply { return none }
  for cell in 0..cell_count {
    if cells[cell] > 0 and not is_held(cells, cell) { return none }
  }

  Snowpack { cells, water, vapor }
}

pub fn Snowpack.has(self, cell: Cell) -> Bool {
  claim result == (@cells[cell] != 0)

  @cells[cell] > 0
}

// The heat that it takes to make this much water and vapor.
pub fn Snowpack.latent_heat(self) -> Int { @water + @vapor * vapor_cost }

// A cell is held up by the bedrock, or by snow in any of the three cells under it.
fn is_held(cells: [Amount], cell: Cell) -> Bool {
  require cells.size == cell_count

  under = below(cell) else return true
  cells[under] > 0 or cells[beside(under, -1)] > 0 or cells[beside(under, 1)] > 0
}

// Finds snow that has nothing to stand on but this cell.
fn Snowpack.load_on(self, cell: Cell) -> Cell? {
  over = try above(cell)
  (left, right) = (beside(cell, -1), beside(cell, 1))
  if @has(over) and not @has(left) and not @has(right) { return over }
  if @has(beside(over, -1)) and not @has(left) and not @has(beside(left, -1)) {
    return beside(over, -1)
  }

  if @has(beside(over, 1)) and not @has(right) and not @has(beside(right, 1)) {
    return beside(over, 1)
  }

  none
}

// Whether `top` is `base` itself, or is joined to it by a neck: a chain of snow in which each cell
// has no footing but the next one down. To ask that of a time in which snow is being lost, the
// chain has to be there `before`, and its other footings have to be gone `after`.
pub spec fn is_neck(before: Snowpack, after: Snowpack, top: Cell, base: Cell) -> Bool {
  decreases grid.rows - row_of(top)

  if top == base { return true }
  under = below(top) else return false
  (left, right) = (beside(under, -1), beside(under, 1))
  before.has(top)
    and (not after.has(left) and not after.has(right) and is_neck(before, after, under, base)
      or not after.has(under) and not after.has(right) and is_neck(before, after, left, base)
      or not after.has(under) and not after.has(left) and is_neck(before, after, right, base))
}

// A neck that's one cell wide passes its heat up to whatever it carries. So a blade wears away
// from its tip, and is never cut through. The heat comes from inside, so no cover keeps it out.
pub fn Snowpack.tip_over(self, cell: Cell) -> Cell {
  claim @load_on(result) is none
  claim if @load_on(cell) is none { result == cell }

  // Heat leaves its cell only by a neck, and only for snow that would fall without that cell. It
  // never goes down or sideways, or out of snow that has a neighbor on each side.
  claim is_neck(self, self, result, cell)
  claim result == cell or @has(cell) and @has(result) and row_of(result) < row_of(cell)
  claim if @has(beside(cell, -1)) and @has(beside(cell, 1)) { result == cell }

  var tip = cell
  while @load_on(tip) is some(load) { tip = load }
  tip
}

// `wind` is the share of the heat that makes vapor, and the rest makes water. Heat that's left
// over once the cell is empty is lost to the air.
pub fn Snowpack.warm(edit self, cell: Cell, heat: Heat, wind: Percent) {
  spec tip = old @tip_over(cell)

  // One cell loses snow, and every unit of it is counted.
  claim @water >= old @water and @vapor >= old @vapor
  claim @cells[tip] + @water + @vapor == old (@cells[tip] + @water + @vapor)
  claim every other in 0..cell_count { other == tip or @cells[other] == (old @cells)[other] }

  // All of that is paid for in heat, and heat isn't wasted while there's snow to take it.
  claim @latent_heat() <= old @latent_heat() + heat
  claim @cells[tip] == 0 or @latent_heat() > old @latent_heat() + heat - vapor_cost

  target = @tip_over(cell)
  drying_heat = heat * wind / 100
  to_water = min(heat - drying_heat, @cells[target])
  to_vapor = min(drying_heat / vapor_cost, @cells[target] - to_water)
  @cells[target] -= to_water + to_vapor
  @water += to_water
  @vapor += to_vapor
}

// Some snow in the row above has no footing but this cell.
pub spec fn Snowpack.is_only_footing(self, cell: Cell) -> Bool {
  over = above(cell) else return false
  (left, right) = (beside(cell, -1), beside(cell, 1))
  @has(over) and not @has(left) and not @has(right)
    or @has(beside(over, -1)) and not @has(left) and not @has(beside(left, -1))
    or @has(beside(over, 1)) and not @has(right) and not @has(beside(right, 1))
}

// Such a cell really is needed: while the others stay as they are, no sound snowpack has it empty.
pub proof fn only_footing_must_stay(pack: Snowpack, changed: Snowpack, cell: Cell) {
  require pack.is_only_footing(cell)
  require every other in 0..cell_count {
    other == cell or changed.cells[other] == pack.cells[other]
  }

  claim changed.has(cell)
}

// Turns all of a cell's snow to water, unless other snow has nothing else to stand on.
pub fn Snowpack.melt(edit self, cell: Cell) {
  spec taken = if old @is_only_footing(cell) { 0 } else { old @cells[cell] }
  claim @cells[cell] == old @cells[cell] - taken
  claim @water == old @water + taken and @vapor == old @vapor
  claim every other in 0..cell_count { other == cell or @cells[other] == (old @cells)[other] }

  if @load_on(cell) is not none { return }
  @water += @cells[cell]
  @cells[cell] = 0
}

// No cell has lost any snow, and no water or vapor has been made.
pub spec fn is_topped_up(before: Snowpack, after: Snowpack) -> Bool {
  after.water <= before.water
    and after.vapor <= before.vapor
    and every cell in 0..cell_count { after.cells[cell] >= before.cells[cell] }
}

// Fills a cell up to `level` with fresh snow, if there's something for it to stand on. The snow is
// made from the water first, and then from the vapor.
pub fn Snowpack.lay(edit self, cell: Cell, level: Amount) {
  claim is_topped_up(old self, self)
  claim every other in 0..cell_count { other == cell or @cells[other] == (old @cells)[other] }

  if level <= @cells[cell] or not is_held(@cells, cell) { return }
  from_water = min(level - @cells[cell], @water)
  from_vapor = min(level - @cells[cell] - from_water, @vapor)
  @cells[cell] += from_water + from_vapor
  @water -= from_water
  @vapor -= from_vapor
}
