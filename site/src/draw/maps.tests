// These run the shaders' own code on the CPU, and compare what they'd draw with the field.
import random
import shading { fract }
import ../grid { Cell, cell_at, cell_count, column_of, row_of, whole }
import ../helpers { add_block }
import ../snow
import ../world { World }

// Reads a map as a GPU does, by blending the four nearest cells.
fn sample(map: [Rgba], at: Vec2) -> Rgba {
  (x, y) = (at.x - 0.5, clamp(at.y - 0.5, 0, F32(rows - 1)))
  (column, row) = (whole(x), whole(y))
  (across, lower) = (fract(x), min(row + 1, rows - 1))
  upper_mix = map[cell_at(column, row)].mix(map[cell_at(column + 1, row)], across)
  lower_mix = map[cell_at(column, lower)].mix(map[cell_at(column + 1, lower)], across)
  upper_mix.mix(lower_mix, fract(y))
}

fn center_of(cell: Cell) -> Vec2 { vec2(F32(column_of(cell)), F32(row_of(cell))) + 0.5 }

fn cells_map(field: Field) -> List<Rgba> {
  raw = pack(field).map(texel_of)
  List.filled_by(cell_count, cell => smooth(at => sample(raw, at), center_of(cell)))
}

// The places where snow is drawn with nothing drawn to join it to the bedrock. The picture is
// looked at every half of a cell.
fn specks_in(map: [Rgba]) -> List<Vec2> {
  (width, height) = (columns * 2, rows * 2)
  var is_loose = List.filled_by(
    width * height,
    k => sample(map, vec2(F32(k % width), F32(k / width)) / 2).r > outline,
  )

  var joined = List.filled_by(width, x => (height - 1) * width + x).filter(k => is_loose[k])
  while joined.pop() is some(k) {
    for y in max(k / width - 1, 0)..=min(k / width + 1, height - 1) {
      for x in k % width - 1..=k % width + 1 {
        next = y * width + x.floor_mod(width)
        if replace(edit is_loose[next], false) { joined.push(next) }
      }
    }
  }

  var specks = List<Vec2>()
  for k, is_speck in is_loose {
    if is_speck { specks.push(vec2(F32(k % width), F32(k / width)) / 2) }
  }

  specks
}

// Whether the test holds of a cell or of any of the eight around it.
fn is_near(cell: Cell, is_wanted: fn(Cell) -> Bool) -> Bool {
  for row in max(row_of(cell) - 1, 0)..=min(row_of(cell) + 1, rows - 1) {
    for side in -1..=1 {
      if is_wanted(cell_at(column_of(cell) + side, row)) { return true }
    }
  }

  false
}

// No snow is drawn hanging in the air, and the outline is within a cell of the field's, both ways.
fn expect_true_outline(field: Field) {
  map = cells_map(field)
  expect specks_in(map) == []
  for cell in 0..cell_count {
    is_on_bedrock = row_of(cell) == rows - 1
    if field.snow.has(cell) {
      expect is_on_bedrock or is_near(cell, near => map[near].r > outline)
    }

    if map[cell].r > outline { expect is_near(cell, near => field.snow.has(near)) }
  }
}

test "a tip is drawn joined to its blade, however little snow is left in its neck" {
  (lean, width, left_over) = (each(-1, 0, 1), each(1, 2), each(1, 2900))
  var field = Field {}
  add_block(edit field, -3, 4, 150)
  for k in 1..=12 {
    for across in 0..width {
      field.snow.lay(cell_at(k * lean + across, 150 - k), if k < 9 { left_over } else { snow.full })
    }
  }

  expect field.snow.has(cell_at(12 * lean, 138))
  expect_true_outline(field)
}

test "no speck floats over a thicket of thin, crooked blades" {
  set_time_limit(120s)
  var field = Field {}, rng = random.new(each(0..8))
  for root in 0..columns by 8 {
    var column = root
    for row in reverse rows - rng.between(5, 100)..rows {
      column += rng.between(-1, 1)
      field.snow.lay(cell_at(column, row), rng.between(1, snow.full))
    }
  }

  expect field.snow.cells.count(amount => amount > 0) > 2000
  expect_true_outline(field)
}

test "the snow's outline is the field's, from the first day until a storm has buried the blades" {
  set_time_limit(480s)
  var world = World.new(1)
  for _ in 0..50 {
    for _ in 0..60 { world.step(8) }
    expect_true_outline(world.field)
  }
}
