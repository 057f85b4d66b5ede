import ./helpers { add_block, level_field }
import ./slab { Pose }

fn pour(edit field: Field, column: F32, grains: Int) {
  var dice = Dice(1)
  for k in 0..grains / 4 + 400 {
    for _ in 0..4 {
      if k < grains / 4 {
        field.dust.throw(Mote { at: vec2(column, -5), velocity: vec2(0, 0) })
      }
    }

    step(edit field, edit dice)
  }
}

fn grains_in(field: Field, left: Int, right: Int, top: Row, bottom: Int) -> Int {
  var total = 0
  for row in top..bottom {
    for column in left..right { total += field.dust.cells[cell_at(column, row)] }
  }

  total
}

test "poured dust lands on the surface, and heaps up into a cone" {
  var field = level_field(80)
  pour(edit field, 100, 2000)
  expect field.dust.motes.is_empty() and grains_in(field, 80, 120, 60, 80) == 2000
  expect field.dust.cells[cell_at(100, 73)] == dust.capacity
    and field.dust.cells[cell_at(112, 73)] == 0
}

test "dust slides down a steep slope into the pit" {
  var field = level_field(150)
  for k in 0..20 { add_block(edit field, 90 + k, 91 + k, 70 + 4 * k) }
  pour(edit field, 98, 400)
  expect grains_in(field, 105, 125, 135, 150) > 350
}

test "dust lies on a slab and on the bedrock, and stays put where it's frozen in" {
  var field = Field {}
  field.stones.put(0, Pose { center: vec2(100, 50) })
  add_block(edit field, 300, 310, 100)
  field.dust.place(cell_at(305, 120), 5)
  pour(edit field, 100, 40)
  pour(edit field, 200, 40)
  expect grains_in(field, 85, 115, 40, 48) == 40
    and grains_in(field, 180, 220, rows - 1, rows) == 40
  expect field.dust.cells[cell_at(305, 120)] == 5
}
