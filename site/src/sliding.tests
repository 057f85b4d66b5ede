import shading { vec2 }
import ./dust { Mote }
import ./flying
import ./grid { cell_at, rows, whole }
import ./helpers/fields { add_block, box, grains_in, level_field }
import ./slab { Pose }

fn pour(edit field: Field, column: F32, grains: Int) {
  var dice = Dice(1)
  for k in 0..grains / 4 + 400 {
    for _ in 0..4 {
      if k < grains / 4 {
        field.dust.throw(Mote { at: vec2(column, -5), velocity: vec2(0, 0) })
      }
    }

    flying.step(edit field, none, edit dice)
    step(edit field, edit dice)
  }
}

test "poured dust lands on the surface, and heaps up into a cone" {
  var field = level_field(80)
  pour(edit field, 100, 2000)
  expect field.dust.motes.is_empty() and grains_in(field, box(80, 120, top: 60, bottom: 80)) == 2000
  expect field.dust.cells[cell_at(100, 73)] == dust.capacity
    and field.dust.cells[cell_at(112, 73)] == 0
}

test "dust slides down a steep slope into the pit" {
  var field = level_field(150)
  for k in 0..20 { add_block(edit field, 90 + k, 91 + k, 70 + 4 * k) }
  pour(edit field, 98, 400)
  expect grains_in(field, box(105, 125, top: 135, bottom: 150)) > 350
}

test "dust lies on a slab and on the bedrock, and stays put where it's frozen in" {
  var field = Field {}
  field.stones.put(0, Pose { center: vec2(100, 50) })
  add_block(edit field, 300, 310, 100)
  field.dust.place(cell_at(305, 120), 5)
  pour(edit field, 100, 40)
  pour(edit field, 200, 40)
  expect grains_in(field, box(85, 115, top: 40, bottom: 48)) == 40
    and grains_in(field, box(180, 220, top: rows - 1)) == 40
  expect field.dust.cells[cell_at(305, 120)] == 5
}

test "a heap that's poured beside the join has nearly the shape of one in the middle" {
  var at_join = level_field(80), in_middle = level_field(80)
  pour(edit at_join, 3.5, 1200)
  pour(edit in_middle, 323.5, 1200)
  expect 150 < grains_in(at_join, box(-40, 0, bottom: 80)) < 300
  expect 150 < grains_in(in_middle, box(280, 320, bottom: 80)) < 300
  for column in -20..26 {
    difference = grains_in(at_join, box(column, column + 1, bottom: 80))
      - grains_in(in_middle, box(column + 320, column + 321, bottom: 80))
    expect difference.abs() <= dust.capacity
  }
}

// Uneven snow and dust around a column, after the dust has slid. The cells take their turns in the
// same order wherever that is. Returns the grains in each column, before and after.
fn slide_around(middle: Int, seed: u32) -> (List<Int>, List<Int>) {
  var field = Field {}, dice = Dice(seed)
  for column in middle - 8..middle + 8 {
    top = whole(185 + dice.around(4))
    add_block(edit field, column, column + 1, top)
    for row in whole(175 + dice.around(6))..top {
      field.dust.place(cell_at(column, row), whole(dice.roll() * 17))
    }
  }

  before = List.filled_by(40, k => grains_in(field, box(middle - 20 + k, middle - 19 + k)))
  for _ in 0..100 {
    for row in reverse 165..rows {
      for column in middle - 20..middle + 20 {
        cell = cell_at(column, row)
        if field.dust.cells[cell] > 0 { slide(edit field, cell, edit dice) }
      }
    }
  }

  (before, List.filled_by(40, k => grains_in(field, box(middle - 20 + k, middle - 19 + k))))
}

test "dust slides across the join, either way, grain for grain as it does anywhere else" {
  (seed, aside) = (u32(each(0..6)), each(-6, 0, 6))
  (before, after) = slide_around(320 + aside, seed)
  expect after != before and slide_around(aside, seed) == (before, after)
}
