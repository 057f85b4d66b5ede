import shading { vec2 }
import ./dice { Dice }
import ./helpers/fields { add_block, depth_at, level_field }
import ./slab { Pose }
import ./sliding
import ./toppling

test "a storm buries the old blades, and leaves the dust and stones on top" {
  var field = Field {}, storm = Storm(5), dice = Dice(1)
  add_block(edit field, 300, 310, 120)
  for row in rows - 3..rows { field.dust.place(cell_at(50, row), dust.capacity) }
  field.stones.put(0, Pose { center: vec2(100, 185) })
  while not storm.is_over() {
    storm.step(edit field)
    toppling.step(edit field, none, edit dice)
  }

  for column in 0..columns { expect 114 < depth_at(field, column) < 142 }
  surface = rows - depth_at(field, 50).ceil().to_int_clamped()
  for row in surface - 3..surface { expect field.dust.cells[cell_at(50, row)] == dust.capacity }
  expect field.stones.all[0].pose is some(pose) and 45 < pose.center.y < 76
}

test "one storm after another can't lay more snow than there is" {
  var field = Field {}
  for seed in 0..3 {
    var storm = Storm(u32(seed * 7))
    while not storm.is_over() { storm.step(edit field) }
  }

  expect (field.snow.water, field.snow.vapor) == (0, 0)
  for column in 0..columns {
    expect (depth_at(field, column) - depth_at(field, column + 1)).abs() < 3
  }
}

test "a heap of dust stays on the ground when the storm has no snow to put under it" {
  var field = level_field(rows - snow.depth), storm = Storm(5), dice = Dice(1)
  for column in 0..columns { field.dust.place(cell_at(column, 63), dust.capacity) }
  before = field.dust.cells
  while not storm.is_over() {
    storm.step(edit field)
    sliding.step(edit field, edit dice)
  }

  expect field.dust.cells == before
}

// Each cell of loose dust is on the bedrock, or on snow or more dust.
fn is_dust_on_the_ground(field: Field) -> Bool {
  for cell, grains in field.dust.cells {
    if grains == 0 or field.snow.has(cell) { continue }
    under = grid.below(cell) else continue
    if not field.snow.has(under) and field.dust.cells[under] == 0 { return false }
  }

  true
}

test "dust rides up on the snow and never ahead of it, however much the storm has to lay" {
  set_time_limit(120s)
  seed = u32(each(0..12))
  var field = Field {}, storm = Storm(seed), dice = Dice(seed)

  // These run from nearly bare rock to a field that has all the snow in it.
  old_top = drifts.surface(seed + 100, 30).map(top => top + 110 - F32(seed) * 10)
  drifts.fill(edit field.snow, old_top)
  for column in 0..columns {
    var row = rows - 1
    while field.snow.has(cell_at(column, row)) { row -= 1 }
    for layer in 0..whole(dice.roll() * 4) {
      field.dust.place(cell_at(column, row - layer), dust.capacity)
    }
  }

  while not storm.is_over() {
    for _ in 0..20 { storm.step(edit field) }
    expect is_dust_on_the_ground(field)
  }

  // None has been buried, since nothing hangs over it.
  for cell, grains in field.dust.cells {
    if grains > 0 { expect not field.snow.has(cell) }
  }
}
