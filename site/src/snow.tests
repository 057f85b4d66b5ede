import ./grid { cell_at, rows }

const floor = rows - 1

fn pack_of(cells: [Cell]) -> Snowpack {
  var pack = Snowpack()
  for cell in cells { pack.lay(cell, full) }
  pack
}

test "the same heat takes eight times as much snow in shelter as in the wind" {
  (sheltered, exposed) = (cell_at(3, floor), cell_at(9, floor))
  var pack = pack_of([sheltered, exposed])
  vapor = pack.vapor
  pack.warm(sheltered, 800, 0)
  pack.warm(exposed, 800, 100)
  expect (pack.cells[sheltered], pack.water) == (full - 800, 800)
  expect (pack.cells[exposed], pack.vapor) == (full - 100, vapor + 100)
}

test "a cell can't lose more than it holds" {
  var pack = pack_of([cell_at(3, floor)])
  pack.warm(cell_at(3, floor), 5 * full, 0)
  expect (pack.cells[cell_at(3, floor)], pack.water) == (0, full)
}

test "a thin blade that leans across the join wears away from its tip" {
  blade = [cell_at(1, floor), cell_at(0, floor - 1), cell_at(-1, floor - 2)]
  var pack = pack_of(blade)
  pack.warm(blade[0], full, 0)
  expect blade.map(cell => pack.cells[cell]) == [full, full, 0]
}

test "fresh snow needs something to stand on, and uses up the water first" {
  var pack = pack_of([cell_at(3, floor)])
  pack.warm(cell_at(3, floor), 700, 0)
  pack.lay(cell_at(5, floor - 1), full)
  expect not pack.has(cell_at(5, floor - 1))

  pack.lay(cell_at(4, floor - 1), 1000)
  expect (pack.cells[cell_at(4, floor - 1)], pack.water, pack.vapor)
    == (1000, 0, supply - full - 300)
}
