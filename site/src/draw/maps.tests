// These run the shaders' own code on the CPU, and compare what they'd draw with the field.
import random
import shading { fract }
import ../grid { Cell, cell_at, cell_count, column_of, row_of, whole }
import ../helpers/fields { add_block }
import ../melting
import ../ray { Ray }
import ../snow
import ../sun { SunPath }
import ../world { World }

// Reads a map as a GPU does, by blending the four nearest cells.
fn sample(map: [Rgba], at: Vec2) -> Rgba {
  (x, y) = (at.x - 0.5, clamp(at.y - 0.5, 0, F32(rows - 1)))
  (column, row) = (whole(x), whole(y))
  (across, lower) = (fract(x), min(row + 1, rows - 1))
  upper_mix = map[cell_at(column, row)].mix(map[cell_at(column + 1, row)], across)
  lower_mix = map[cell_at(column, lower)].mix(map[cell_at(column + 1, lower)], across)
  upper_mix.mix(lower_mix, fract(y))
}

fn center_of(cell: Cell) -> Vec2 { vec2(F32(column_of(cell)), F32(row_of(cell))) + 0.5 }

fn cells_map(field: Field) -> List<Rgba> {
  raw = pack(field).map(word => Rgba.from_bytes(word))
  List.filled_by(cell_count, cell => smooth(at => sample(raw, at), center_of(cell)))
}

// The places where snow is drawn with nothing drawn to join it to the bedrock. The picture is
// looked at every half of a cell.
fn specks_in(map: [Rgba]) -> List<Vec2> {
  (width, height) = (columns * 2, rows * 2)
  var is_loose = List.filled_by(
    width * height,
    k => sample(map, vec2(F32(k % width), F32(k / width)) / 2).r > outline,
  )

  var joined = List.filled_by(width, x => (height - 1) * width + x).filter(k => is_loose[k])
  while joined.pop() is some(k) {
    for y in max(k / width - 1, 0)..=min(k / width + 1, height - 1) {
      for x in k % width - 1..=k % width + 1 {
        next = y * width + x.floor_mod(width)
        if replace(edit is_loose[next], false) { joined.push(next) }
      }
    }
  }

  var specks = List<Vec2>()
  for k, is_speck in is_loose {
    if is_speck { specks.push(vec2(F32(k % width), F32(k / width)) / 2) }
  }

  specks
}

// Whether the test holds of a cell or of any of the eight around it.
fn is_near(cell: Cell, is_wanted: fn(Cell) -> Bool) -> Bool {
  for row in max(row_of(cell) - 1, 0)..=min(row_of(cell) + 1, rows - 1) {
    for side in -1..=1 {
      if is_wanted(cell_at(column_of(cell) + side, row)) { return true }
    }
  }

  false
}

// No snow is drawn hanging in the air, and the outline is within a cell of the field's, both ways.
fn expect_true_outline(field: Field) {
  map = cells_map(field)
  expect specks_in(map) == []
  for cell in 0..cell_count {
    is_on_bedrock = row_of(cell) == rows - 1
    if field.snow.has(cell) {
      expect is_on_bedrock or is_near(cell, near => map[near].r > outline)
    }

    if map[cell].r > outline { expect is_near(cell, near => field.snow.has(near)) }
  }
}

test "a tip is drawn joined to its blade, however little snow is left in its neck" {
  (lean, width, left_over) = (each(-1, 0, 1), each(1, 2), each(1, 2900))
  var field = Field {}
  add_block(edit field, -3, 4, 150)
  for k in 1..=12 {
    for across in 0..width {
      field.snow.lay(cell_at(k * lean + across, 150 - k), if k < 9 { left_over } else { snow.full })
    }
  }

  expect field.snow.has(cell_at(12 * lean, 138))
  expect_true_outline(field)
}

test "no speck floats over a thicket of thin, crooked blades" {
  set_time_limit(120s)
  var field = Field {}, rng = random.new(each(0..8))
  for root in 0..columns by 8 {
    var column = root
    for row in reverse rows - rng.between(5, 100)..rows {
      column += rng.between(-1, 1)
      field.snow.lay(cell_at(column, row), rng.between(1, snow.full))
    }
  }

  expect field.snow.cells.count(amount => amount > 0) > 2000
  expect_true_outline(field)
}

test "the snow's outline is the field's, from the first day until a storm has buried the blades" {
  set_time_limit(480s)
  var world = World.new(1)
  for _ in 0..50 {
    for _ in 0..60 { world.step(8) }
    expect_true_outline(world.field)
  }
}

test "the snow's outline is the field's where Melt has left caves and ribs" {
  set_time_limit(120s)
  var field = World.new(1).field, rng = random.new(1)
  for _ in 0..40 {
    from = vec2(F32(rng.below(columns)), F32(rng.between(60, rows)))
    step = shading.direction(F32(rng.below(628)) / 100)
    for k in 0..rng.between(1, 60) { melting.melt(edit field.snow, from + step * F32(k)) }
  }

  expect_true_outline(field)
}

// How far down the carving ray from the top of each column gets.
fn ray_depths(field: Field, heading: Vec2) -> List<F32> {
  List.filled_by(columns, column => {
    ray = Ray.new(column, -1, heading, 0.5)
    F32(ray.row_after(ray.cast(field) else panic("A sunbeam always lands.")))
  })
}

// The field without the snow that's drawn less than full, which is all at the surface.
fn core_of(field: Field) -> Field {
  var core = Field { ..field, snow: snow.Snowpack() }
  for cell, word in reverse pack(field) {
    if word & 255 == 255 { core.snow.lay(cell, field.snow.cells[cell]) }
  }

  core
}

// The picture's beams stop where the field's rays do, for high and low suns on either side. A
// shadow's edge is soft, so each beam is compared with the rays within a cell or so of it. A cell
// that's nearly empty stops a ray, but may be too faint to stop a beam.
fn expect_true_shadows(field: Field) {
  (map, core) = (cells_map(field), core_of(field))
  for (lean, breadth) in [(0.0, 0.0), (0.42, 0.3), (1.0, 1.0), (-1.0, 1.0)] {
    for hour in [0.03, 0.2, 0.4, 0.6, 0.77] {
      heading = SunPath { lean: F32(lean), breadth: F32(breadth) }.sun_at(F32(hour)).heading()
      (earliest, latest) = (ray_depths(field, heading), ray_depths(core, heading))
      aside = whole(1 / heading.y + 0.99)
      for column in 0..columns {
        // A ray starts half a row above the grid.
        entry = F32(column) + 0.5 + 0.5 * heading.x / heading.y
        drawn = follow_beam(at => sample(map, at), heading, entry).r
        near = List.filled_by(2 * aside + 1, k => (column + k - aside).floor_mod(columns))
        expect near.any(ray => drawn > earliest[ray] - 0.5)
        expect near.any(ray => drawn < latest[ray] + 1)
      }
    }
  }
}

test "the shadows are the field's, as blades grow and wear away" {
  set_time_limit(480s)
  var world = World.new(1)
  for _ in 0..4 {
    expect_true_shadows(world.field)
    for _ in 0..550 { world.step(8) }
  }
}

test "a blade that's one cell thick casts a full shadow, whichever way it leans" {
  set_time_limit(120s)
  var field = Field {}
  for k in 0..100 {
    for lean in -1..=1 {
      field.snow.lay(cell_at(320 + lean * (k + 150), rows - 1 - k), snow.full)
    }
  }

  expect_true_shadows(field)
}

test "dust casts a shadow just when it's thick enough to stop a ray" {
  set_time_limit(120s)
  var field = Field {}
  for k, grains in [7, 8, 16] {
    for across in 0..100 { field.dust.place(cell_at(k * 200 + across, 100), grains) }
  }

  expect_true_shadows(field)
}
