// The snowfield is a slice of square cells, seen from the side. Row 0 is at the top, and the last
// row lies on flat bedrock. The two ends are joined, so whatever leaves by one comes in at the
// other.

pub const columns = 640
pub const rows = 192
pub const cell_count = columns * rows

// A column may be counted past either end, and then wraps around. The limit is far beyond any ray
// or stone, and lets the browser work in small integers.
pub type Column = Int where -100_000 <= it <= 100_000
pub type Row = Int where 0 <= it < rows

// A cell's place in a list that has one row after another.
pub type Cell = Int where 0 <= it < cell_count

// The rules' claims find their way about with these functions too, so each has a claim of its own.
pub fn cell_at(column: Column, row: Row) -> Cell {
  claim row_of(result) == row and column_of(result) == column.floor_mod(columns)

  row * columns + column.floor_mod(columns)
}

pub fn column_of(cell: Cell) -> Column { cell % columns }

pub fn row_of(cell: Cell) -> Row { cell / columns }

// The next cell in the same row, on the left for -1 and on the right for 1.
pub fn beside(cell: Cell, side: Side) -> Cell {
  claim row_of(result) == row_of(cell)
  claim column_of(result) == (column_of(cell) + side).floor_mod(columns)

  cell_at(column_of(cell) + side, row_of(cell))
}

pub type Side = Int where -1 <= it <= 1

pub fn above(cell: Cell) -> Cell? {
  claim (result is none) == (row_of(cell) == 0)
  claim if result is some(over) { over == cell_at(column_of(cell), row_of(cell) - 1) }

  Cell.of(cell - columns)
}

pub fn below(cell: Cell) -> Cell? {
  claim (result is none) == (row_of(cell) == rows - 1)
  claim if result is some(under) { under == cell_at(column_of(cell), row_of(cell) + 1) }

  Cell.of(cell + columns)
}

pub type Way = up | down | left | right

// The next cell that a search comes to. At the top or the bottom of the grid it stays where it is.
pub fn neighbor(cell: Cell, way: Way) -> Cell {
  match way {
    :up => above(cell) else cell
    :down => below(cell) else cell
    :left => beside(cell, -1)
    :right => beside(cell, 1)
  }
}

// The column or row that a coordinate falls in.
pub fn whole(coordinate: F32) -> Column { coordinate.floor().to_int_clamped(-50_000, 50_000) }

expect whole(-0.5) == -1
expect cell_at(-1, 2) == cell_at(columns - 1, 2)
expect beside(cell_at(columns - 1, 7), 1) == cell_at(0, 7)
expect above(cell_at(5, 0)) is none and below(cell_at(5, rows - 1)) is none

expect Way.all.map(way => neighbor(0, way)) == [0, columns, columns - 1, 1]
expect neighbor(cell_count - 1, :down) == cell_count - 1
