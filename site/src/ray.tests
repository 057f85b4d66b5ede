import shading { vec2 }
import ./helpers/fields { add_block, level_field }
import ./slab { Pose }
import ./snow

// The column and the row that a ray from the sky strikes.
fn struck(field: Field, column: Column, heading: Vec2) -> (Int, Int)? {
  ray = Ray.new(column, -1, heading, 0.5)
  steps = try ray.cast(field)
  (ray.column_after(steps), ray.row_after(steps))
}

test "a slanting ray lands where a straight line would" {
  expect struck(level_field(99), 10, vec2(0, 1)) == (10, 99)
  expect struck(level_field(99), 10, vec2(1, 2)) == (60, 99)
  expect struck(level_field(99), 10, vec2(-1, 2)) == (-40, 99)
  expect struck(Field {}, 10, vec2(0, 1)) == (10, rows)
}

test "snow, stone and thick dust stop a ray, and a stain doesn't" {
  var field = level_field(150)
  add_block(edit field, 10, 11, 100)
  field.stones.put(0, Pose { center: vec2(100, 50) })
  field.dust.place(cell_at(200, 149), 8)
  field.dust.place(cell_at(201, 149), 7)
  expect struck(field, 10, vec2(0, 1)) == (10, 100)
  expect struck(field, 100, vec2(0, 1)) is some((100, 43..=46))
  expect struck(field, 200, vec2(0, 1)) == (200, 149)
  expect struck(field, 201, vec2(0, 1)) == (201, 150)
}

test "no ray slips between the corners of a leaning blade that's one cell thick" {
  var field = Field {}
  for k in 0..100 { field.snow.lay(cell_at(300 + k, rows - 1 - k), snow.full) }
  for column in 110..290 {
    expect struck(field, column, vec2(1, 1)) is some((x, y)) and (x + y <= 300 + rows)
  }
}

test "a ray that goes up, or along the open air, strikes nothing" {
  expect Ray.new(5, 50, vec2(1, -1), 0).cast(level_field(99)) is none
  expect Ray.new(5, 50, vec2(1, 0), 0).cast(level_field(99)) is none
}
