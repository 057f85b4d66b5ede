import random
import ./field { Field }
import ./grid { cell_count, column_of, columns, row_of, rows }
import ./helpers/fields { add_block, level_field }
import ./snow

// The snow around a place, with a # for each cell that has any.
fn sketch(pack: Snowpack, left: Int, top: Int, width: Int, height: Int) -> List<Text> {
  List.filled_by(
    height,
    down => List
      .filled_by(width, across => if pack.has(cell_at(left + across, top + down)) {
        "#"
      } else {
        "."
      })
      .join(""),
  )
}

test "a tap deep in the snow leaves a cave with an arched roof, even across the join" {
  var pack = level_field(100).snow
  column = each(300, 0, 640, -1280)
  melt(edit pack, vec2(F32(column), 150))
  expect sketch(pack, column - 6, 144, 12, 12) == [
    "############",
    "#####..#####",
    "##.#....#.##",
    "###......###",
    "##........##",
    "#..........#",
    "#..........#",
    "#..........#",
    "##........##",
    "##........##",
    "####....####",
    "############",
  ]
}

test "a blade isn't cut through at its foot, but all of it goes from its tip down" {
  var field = Field {}
  add_block(edit field, 99, 102, 170)
  for column in 90..110 { melt(edit field.snow, vec2(F32(column), 187)) }
  expect sketch(field.snow, 99, 170, 3, 12).all(row => row == "###")
  expect sketch(field.snow, 99, 182, 3, 10).all(row => row.bytes.count(c => c == '#') == 1)

  for row in 165..190 { melt(edit field.snow, vec2(100, F32(row))) }
  expect field.snow.cells.sum() == 0 and field.snow.water == 3 * 22 * snow.full
}

test "a center that's just 5 cells away is within reach" {
  reached = circle(vec2(100.5, 100.5))
  expect reached.size == 81
  for (column, row) in [(95, 100), (105, 100), (100, 95), (100, 105), (103, 104)] {
    expect reached.has(cell_at(column, row))
  }
}

// Whether a cell's center is within 5 cells of a place, going the shorter way around the field.
// The place is in eighths of a cell, so nothing is rounded.
fn is_within_reach(cell: Cell, x: Int, y: Int) -> Bool {
  apart = (column_of(cell) * 8 + 4 - x).floor_mod(columns * 8)
  (across, down) = (min(apart, columns * 8 - apart), row_of(cell) * 8 + 4 - y)
  across * across + down * down <= 40 * 40
}

fn would_hang_without(pack: Snowpack, cell: Cell) -> Bool {
  var cells = copy pack.cells
  cells[cell] = 0
  Snowpack.restore(cells, pack.water + pack.cells[cell], pack.vapor) is none
}

// Crooked blades and ragged walls about the join, some of which reach the top of the grid.
fn thicket(edit rng: random.Rng) -> Snowpack {
  var pack = Snowpack()
  for row in reverse 0..rows {
    for column in -20..20 {
      if rng.below(10) < 7 { pack.lay(cell_at(column, row), rng.between(1, snow.full)) }
    }
  }

  pack
}

test "wherever it's pressed, all the snow in reach turns to water, but for what holds other snow up" {
  set_time_limit(120s)
  var rng = random.new(each(0..4)), pack = thicket(edit rng), emptied = 0, spared = 0
  for _ in 0..100 {
    x = rng.between(-200, 200) + rng.between(-2, 2) * columns * 8
    y = rng.between(-60, rows * 8 + 60)
    before = pack
    melt(edit pack, vec2(F32(x), F32(y)) / 8)

    var taken = 0
    for cell in 0..cell_count {
      if not (before.has(cell) and is_within_reach(cell, x, y)) {
        expect pack.cells[cell] == before.cells[cell]
      } else if pack.has(cell) {
        expect pack.cells[cell] == before.cells[cell] and would_hang_without(pack, cell)
        spared += 1
      } else {
        (taken, emptied) = (taken + before.cells[cell], emptied + 1)
      }
    }

    expect (pack.water, pack.vapor) == (before.water + taken, before.vapor)
    expect Snowpack.restore(pack.cells, pack.water, pack.vapor) is not none
  }

  expect emptied > 1000 and spared > 100
}
