import ./grid { cell_at, rows }

const floor = rows - 1

fn pack_of(cells: [Cell]) -> Snowpack {
  var pack = Snowpack()
  for cell in cells { pack.lay(cell, full) }
  pack
}

test "the same heat takes eight times as much snow in shelter as in the wind" {
  (sheltered, exposed) = (cell_at(3, floor), cell_at(9, floor))
  var pack = pack_of([sheltered, exposed])
  vapor = pack.vapor
  pack.warm(sheltered, 800, 0)
  pack.warm(exposed, 800, 100)
  expect (pack.cells[sheltered], pack.water) == (full - 800, 800)
  expect (pack.cells[exposed], pack.vapor) == (full - 100, vapor + 100)
}

test "a cell can't lose more than it holds" {
  var pack = pack_of([cell_at(3, floor)])
  pack.warm(cell_at(3, floor), 5 * full, 0)
  expect (pack.cells[cell_at(3, floor)], pack.water) == (0, full)
}

test "a thin blade that leans across the join wears away from its tip" {
  blade = [cell_at(1, floor), cell_at(0, floor - 1), cell_at(-1, floor - 2)]
  var pack = pack_of(blade)
  pack.warm(blade[0], full, 0)
  expect blade.map(cell => pack.cells[cell]) == [full, full, 0]
}

test "fresh snow needs something to stand on, and uses up the water first" {
  var pack = pack_of([cell_at(3, floor)])
  pack.warm(cell_at(3, floor), 700, 0)
  pack.lay(cell_at(5, floor - 1), full)
  expect not pack.has(cell_at(5, floor - 1))

  pack.lay(cell_at(4, floor - 1), 1000)
  expect (pack.cells[cell_at(4, floor - 1)], pack.water, pack.vapor)
    == (1000, 0, supply - full - 300)
}

test "heat goes up a neck only as far as the first snow that has nothing standing on it alone" {
  stalk = [cell_at(5, floor), cell_at(5, floor - 1)]

  // The second stalk joins the first from the side, so the cell over both has two footings.
  brace = [cell_at(7, floor), cell_at(6, floor - 1)]
  top = [cell_at(5, floor - 2), cell_at(5, floor - 3)]
  expect pack_of(stalk[..] + top).tip_over(cell_at(5, floor)) == cell_at(5, floor - 3)
  expect pack_of(stalk[..] + brace + top).tip_over(cell_at(5, floor)) == cell_at(5, floor - 1)
}

test "a stalk that's two cells wide passes no heat on" {
  var cells = List<Cell>()
  for row in reverse 180..rows { cells.extend([cell_at(5, row), cell_at(6, row)]) }
  pack = pack_of(cells)
  expect cells.all(cell => pack.tip_over(cell) == cell)
}
