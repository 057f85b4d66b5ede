import ./helpers/fields { add_block, level_field }
import ./slab { Pose }

fn beam(column: Column, heading: Vec2) -> Ray { Ray.new(column, -1, heading, 0.5) }

// The share of an overhead sun's energy that the snow takes up, between two columns.
fn share_taken(field: Field, left: Column, right: Column) -> Int {
  var dice = Dice(1), taken = 0
  for column in left..right {
    for _ in 0..50 {
      taken += trace(field, beam(column, vec2(0, 1)), 1000, edit dice).hits
        .sum(hit => hit.split.into_snow)
    }
  }

  taken * 100 / (1000 * 50 * (right - left))
}

test "level snow takes a beam once, and a pit traps it" {
  var field = level_field(150)
  add_block(edit field, 100, 120, 100)
  add_block(edit field, 140, 160, 100)
  expect share_taken(field, 400, 420) == 30
  expect 65 < share_taken(field, 120, 140) < 84
}

test "the snow in a slab's shadow gets no direct light, and the snow beside it does" {
  var field = level_field(100), dice = Dice(1)
  field.stones.put(0, Pose { center: vec2(200, 60) })
  var lit = Set<Int>()
  for column in 100..250 {
    if trace(field, beam(column, vec2(1, 2)), 1000, edit dice).hits[0].warms is some(cell) {
      lit.add(grid.column_of(cell))
    }
  }

  // The sun is to the left, so the shadow falls 20 cells to the right of the slab.
  for column in 205..235 { expect not lit.has(column) }
  for column in 160..190 { expect lit.has(column) }
  for column in 250..280 { expect lit.has(column) }
}

test "a beam warms the snow under its dust by how thick that is" {
  var field = level_field(100)
  for column in 0..10 {
    field.dust.place(cell_at(column, 99), 4)
    field.dust.place(cell_at(20 + column, 99), 16)
    field.dust.place(cell_at(40 + column, 99), 16)
    field.dust.place(cell_at(40 + column, 98), 16)
  }

  expect [3, 23, 43].map(left => share_taken(field, left, left + 4)) == [78, 49, 0]
}

test "light that bounces about in a pit never gets through its walls" (seed: u32, across: u8) {
  var field = Field {}, dice = Dice(seed)
  add_block(edit field, 120, 121, 150)
  add_block(edit field, 140, 141, 150)
  hits = trace(field, beam(121 + Int(across) % 19, vec2(0, 1)), 1000, edit dice).hits
  expect hits[0].warms is none and hits[0].split.shed == 780
  for hit in hits {
    expect 120 < hit.ray.column < 140
    expect hit.warms is none or hit.warms is some(cell) and grid.column_of(cell) is 120 | 140
  }
}
