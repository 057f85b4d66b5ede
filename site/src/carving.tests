import shading { fract, vec2 }
import ./grid { Row, rows }
import ./helpers/fields { add_block, depth_at, level_field }
import ./slab { Pose }
import ./sun { SunPath }

// Each day is carved in 100 coarse steps.
fn carve(edit field: Field, path: SunPath, days: Int) {
  var dice = Dice(1)
  for step in 0..days * 100 {
    _ = shine(edit field, path.sun_at(fract(F32(step) / 100)), edit dice, haste: 10)
  }
}

// How many separate blades cross a row.
fn blades_at(field: Field, row: Row) -> Int {
  List
    .filled_by(columns, x => cell_at(x, row))
    .count(cell => field.snow.has(cell) and not field.snow.has(grid.beside(cell, -1)))
}

fn relief(field: Field) -> F64 {
  depths = List.filled_by(columns, column => depth_at(field, column)).sorted()
  depths[columns * 95 / 100] - depths[columns * 5 / 100]
}

// Above 0 if the snow in each row tends to lie to the right of the snow below it.
fn tilt(field: Field) -> Int {
  var total = 0
  for row in 0..rows - 8 {
    for x in 0..columns {
      if not field.snow.has(cell_at(x, row)) { continue }
      if field.snow.has(cell_at(x - 3, row + 8)) { total += 1 }
      if field.snow.has(cell_at(x + 3, row + 8)) { total -= 1 }
    }
  }

  total
}

const overhead = SunPath { lean: 0, breadth: 0.1 }

test "level snow grows a forest of blades, which is lower under a broad sun" {
  set_time_limit(120s)
  var narrow = level_field(70), broad = level_field(70)
  carve(edit narrow, overhead, 5)
  carve(edit broad, SunPath { lean: 0, breadth: 1 }, 5)
  expect relief(narrow) > 40 and blades_at(narrow, 110) > 18
  expect relief(broad) < relief(narrow) * 0.7
}

test "blades lean toward the noon sun" {
  set_time_limit(120s)
  side: F32 = each(-1, 1)
  var field = level_field(70)
  carve(edit field, SunPath { lean: side * 0.8, breadth: 0.1 }, 4)
  expect F32(tilt(field)) * side > 300
}

test "a slab is left on a pedestal, thick dust on a mound, and thin dust in a pit" {
  set_time_limit(120s)
  var field = level_field(70)
  field.stones.put(0, Pose { center: vec2(100, 65) })
  for x in 0..20 {
    field.dust.place(cell_at(300 + x, 69), 16)
    field.dust.place(cell_at(300 + x, 68), 16)

    // Nothing moves dust in this test, so a thin film is kept by having a grain in each cell.
    for row in 70..110 { field.dust.place(cell_at(500 + x, row), 1) }
  }

  carve(edit field, overhead, 1)
  clean = List.filled_by(80, x => depth_at(field, 170 + x).to_int_clamped()).sum() / 80
  expect depth_at(field, 100) == 122 and depth_at(field, 310) == 122
  expect clean < 116
  expect depth_at(field, 510) < F64(clean - 6)
}

test "nothing melts at night" {
  var field = level_field(70), dice = Dice(1)
  before = field.snow.latent_heat()
  expect shine(edit field, overhead.sun_at(0.9), edit dice).is_empty()
  expect field.snow.latent_heat() == before
}

// A stalk in column 100, from row 120 down, with a slab or a blanket of dust on its tip.
fn capped_stalk(width: Int, is_slab: Bool) -> Field {
  var field = Field {}
  add_block(edit field, 100, 100 + width, 120)
  if is_slab {
    field.stones.put(0, Pose { center: vec2(100, 115) })
  } else {
    for row in 118..120 { field.dust.place(cell_at(100, row), 16) }
  }

  field
}

data Effect { struck: List<Int>, carved: List<Int> }

// What a beam of 10,000 does, with its reflections, if it strikes the stalk's side in row 175.
fn side_light(take field: Field) -> Effect {
  var dice = Dice(1)
  before = field.snow
  hits = send_beam(edit field, Ray.new(90, 175, vec2(1, 0), 0.5), 10_000, edit dice).hits
  expect hits[0].warms == cell_at(100, 175)
  cells = List.filled_by(cell_count, cell => cell)
  Effect {
    struck: cells.filter(cell => hits.any(hit => hit.warms == cell)),
    carved: cells.filter(cell => field.snow.cells[cell] != before.cells[cell]),
  }
}

test "a cap doesn't keep out the heat that comes up a neck, and only the tip gets it" {
  expect side_light(capped_stalk(1, each(true, false))).carved == [cell_at(100, 120)]
}

test "a cap does protect a stalk that's two cells wide, which is carved where it's struck" {
  Effect { struck, carved } = side_light(capped_stalk(2, each(true, false)))
  expect carved == struck and carved.all(cell => row_of(cell) > 120)
}

test "heat also comes up the overhang of a wide pedestal, to snow that's under its slab" {
  var field = Field {}
  for row in reverse 120..rows {
    for column in 100 - max(130 - row, 0)..116 { field.snow.lay(cell_at(column, row), snow.full) }
  }

  field.stones.put(0, Pose { center: vec2(103, 115) })

  // Each cell on the overhang's edge is the only footing of the next.
  var dice = Dice(1)
  before = field.snow
  hits = send_beam(edit field, Ray.new(80, 128, vec2(1, 0), 0.5), 10_000, edit dice).hits
  (struck, top) = (cell_at(98, 128), cell_at(90, 120))
  expect hits[0].warms == struck and hits.all(hit => hit.warms != top)
  expect field.snow.cells[struck] == snow.full and field.snow.cells[top] < before.cells[top]
}

type Tenths = Int where 0 <= it <= 10

test "beams cover the whole sky evenly, and land where a line from the sun would" (
  lean: Tenths,
  breadth: Tenths,
  hour: Tenths,
  seed: u32,
) {
  path = SunPath { lean: F32(lean) / 5 - 1, breadth: F32(breadth) / 10 }
  sun = path.sun_at(0.01 + F32(hour) * 0.078)
  var field = Field {}, dice = Dice(seed)
  directs = shine(edit field, sun, edit dice).map(journey => journey.hits[0])
  expect directs.size == 200
  for k, hit in directs {
    expect (directs[(k + 1) % 200].ray.column - hit.ray.column).floor_mod(columns) is 3 | 4

    // The bedrock is 193 rows below where a beam starts.
    drift = F32(hit.ray.column_after(hit.steps) - hit.ray.column)
    expect (drift - 193 * sun.place.x / sun.place.y).abs() < 4
  }
}

test "the shadow of a slab moves with the sun, and the snow in it is the snow that's kept" {
  side = each(-1, 1)
  sun = Sun { place: vec2(F32(side) * -100, -200), height: 1 }
  var field = level_field(120), dice = Dice(1)
  field.stones.put(0, Pose { center: vec2(200, 20) })
  for _ in 0..50 { _ = shine(edit field, sun, edit dice) }

  // A little light comes back down from the slab's underside, but nothing like the sun's.
  losses = List.filled_by(columns, column => 72 - depth_at(field, column))
  shadow = 200 + side * 50
  expect losses[shadow - 12..shadow + 12].sum() < 24 * 0.05
  expect losses[188..212].sum() > 24 * 0.5
  for column, loss in losses { expect loss > 0.2 or (column - shadow).abs() < 28 }
}
