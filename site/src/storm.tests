import shading { vec2 }
import ./dice { Dice }
import ./helpers { add_block, depth_at, level_field }
import ./slab { Pose }
import ./sliding
import ./toppling

test "a storm buries the old blades, and leaves the dust and stones on top" {
  var field = Field {}, storm = Storm(5), dice = Dice(1)
  add_block(edit field, 300, 310, 120)
  for row in rows - 3..rows { field.dust.place(cell_at(50, row), dust.capacity) }
  field.stones.put(0, Pose { center: vec2(100, 185) })
  while not storm.is_over() {
    storm.step(edit field)
    toppling.step(edit field, none, edit dice)
  }

  for column in 0..columns { expect 114 < depth_at(field, column) < 142 }
  surface = rows - depth_at(field, 50).ceil().to_int_clamped()
  for row in surface - 3..surface { expect field.dust.cells[cell_at(50, row)] == dust.capacity }
  expect field.stones.all[0].pose is some(pose) and 45 < pose.center.y < 76
}

test "one storm after another can't lay more snow than there is" {
  var field = Field {}
  for seed in 0..3 {
    var storm = Storm(u32(seed * 7))
    while not storm.is_over() { storm.step(edit field) }
  }

  expect (field.snow.water, field.snow.vapor) == (0, 0)
  for column in 0..columns {
    expect (depth_at(field, column) - depth_at(field, column + 1)).abs() < 3
  }
}

test "a heap of dust stays on the ground when the storm has no snow to put under it" {
  var field = level_field(rows - snow.depth), storm = Storm(5), dice = Dice(1)
  for column in 0..columns { field.dust.place(cell_at(column, 63), dust.capacity) }
  before = field.dust.cells
  while not storm.is_over() {
    storm.step(edit field)
    sliding.step(edit field, edit dice)
  }

  expect field.dust.cells == before
}
