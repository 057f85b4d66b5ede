import random
import ./displacing
import ./helpers/fields { add_block, box, grains_in, hidden_grains, hollow_at, level_field }
import ./slab { Pose }

fn pour(edit field: Field, column: F32, grains: Int) {
  var dice = Dice(1)
  for k in 0..grains / 4 + 400 {
    for _ in 0..4 {
      if k < grains / 4 {
        field.dust.throw(Mote { at: vec2(column, -5), velocity: vec2(0, 0) })
      }
    }

    step(edit field, edit dice)
  }
}

test "poured dust lands on the surface, and heaps up into a cone" {
  var field = level_field(80)
  pour(edit field, 100, 2000)
  expect field.dust.motes.is_empty() and grains_in(field, box(80, 120, top: 60, bottom: 80)) == 2000
  expect field.dust.cells[cell_at(100, 73)] == dust.capacity
    and field.dust.cells[cell_at(112, 73)] == 0
}

test "dust slides down a steep slope into the pit" {
  var field = level_field(150)
  for k in 0..20 { add_block(edit field, 90 + k, 91 + k, 70 + 4 * k) }
  pour(edit field, 98, 400)
  expect grains_in(field, box(105, 125, top: 135, bottom: 150)) > 350
}

test "dust lies on a slab and on the bedrock, and stays put where it's frozen in" {
  var field = Field {}
  field.stones.put(0, Pose { center: vec2(100, 50) })
  add_block(edit field, 300, 310, 100)
  field.dust.place(cell_at(305, 120), 5)
  pour(edit field, 100, 40)
  pour(edit field, 200, 40)
  expect grains_in(field, box(85, 115, top: 40, bottom: 48)) == 40
    and grains_in(field, box(180, 220, top: rows - 1)) == 40
  expect field.dust.cells[cell_at(305, 120)] == 5
}

test "a heap that's poured beside the join has nearly the shape of one in the middle" {
  var at_join = level_field(80), in_middle = level_field(80)
  pour(edit at_join, 3.5, 1200)
  pour(edit in_middle, 323.5, 1200)
  expect 150 < grains_in(at_join, box(-40, 0, bottom: 80)) < 300
  expect 150 < grains_in(in_middle, box(280, 320, bottom: 80)) < 300
  for column in -20..26 {
    difference = grains_in(at_join, box(column, column + 1, bottom: 80))
      - grains_in(in_middle, box(column + 320, column + 321, bottom: 80))
    expect difference.abs() <= dust.capacity
  }
}

// Uneven snow and dust around a column, after the dust has slid. The cells take their turns in the
// same order wherever that is. Returns the grains in each column, before and after.
fn slide_around(middle: Int, seed: u32) -> (List<Int>, List<Int>) {
  var field = Field {}, dice = Dice(seed)
  for column in middle - 8..middle + 8 {
    top = whole(185 + dice.around(4))
    add_block(edit field, column, column + 1, top)
    for row in whole(175 + dice.around(6))..top {
      field.dust.place(cell_at(column, row), whole(dice.roll() * 17))
    }
  }

  before = List.filled_by(40, k => grains_in(field, box(middle - 20 + k, middle - 19 + k)))
  for _ in 0..100 {
    for row in reverse 165..rows {
      for column in middle - 20..middle + 20 {
        cell = cell_at(column, row)
        if field.dust.cells[cell] > 0 { slide(edit field, cell, edit dice) }
      }
    }
  }

  (before, List.filled_by(40, k => grains_in(field, box(middle - 20 + k, middle - 19 + k))))
}

test "dust slides across the join, either way, grain for grain as it does anywhere else" {
  (seed, aside) = (u32(each(0..6)), each(-6, 0, 6))
  (before, after) = slide_around(320 + aside, seed)
  expect after != before and slide_around(aside, seed) == (before, after)
}

// A block of snow across the join, with caves and crooked shafts in it. Stones lie anywhere in
// those, and some have dust in them.
fn warren(top: Row, edit rng: random.Rng) -> Field {
  var field = Field {}
  add_block(edit field, -60, 60, top)
  for _ in 0..rng.between(2, 12) {
    var column = rng.between(-15, 15)
    (roof, widest) = (top + rng.between(1, 20), rng.between(1, 8))
    for row in roof..min(roof + rng.between(5, 25), rows) {
      column += rng.between(-1, 1)
      for aside in -widest..=widest { field.snow.melt(cell_at(column + aside, row)) }
    }
  }

  for id in 0..rng.below(3) {
    center = vec2(F32(rng.between(-30, 30)), F32(top + rng.below(30)))
    field.stones.put(id, Pose { center, angle: F32(rng.below(7)) }.moved(Vec2.zero()))
    grains = rng.below(3)
    for cell in field.stones.all[id].footprint { field.dust.place(cell, grains) }
  }

  field
}

fn frozen_grains(field: Field) -> Int {
  var total = 0
  for cell, grains in field.dust.cells {
    if field.snow.has(cell) { total += grains }
  }

  total
}

test "wherever it's poured, dust lands at once, and leaves a hollow only when that's full" {
  set_time_limit(240s)
  seed = each(0..40)
  var rng = random.new(seed), dice = Dice(1)

  // Where the snow nearly reaches the top of the grid, there's soon no room straight above.
  top: Row = if seed % 4 == 0 { 1 } else { 155 }
  var field = warren(top, edit rng)
  frozen = frozen_grains(field)
  for _ in 0..6 {
    (column, row) = (rng.between(-15, 15), top + rng.between(5, 30))
    hollow = hollow_at(field, cell_at(column, row))
    (before, pouch) = (grains_in(field, hollow), field.dust.pouch)
    hidden = hidden_grains(field)
    for k in 0..300 {
      for _ in 0..if k < 25 { rng.choice([7, 7, 70, 700]) else 0 } else { 0 } {
        field.dust.throw(Mote { at: vec2(F32(column), F32(row)) + 0.5, velocity: Vec2.zero() })
      }

      // Only a grain that's in the open air may still be flying after a step.
      flying = field.dust.motes.count(mote => is_open(field, mote.at))
      step(edit field, edit dice)
      displacing.step(edit field, none)
      expect field.dust.motes.size <= flying
      if field.dust.motes.is_empty() and k >= 25 { break }
    }

    expect field.dust.motes.is_empty()
    expect hidden_grains(field) <= hidden and frozen_grains(field) == frozen
    gained = grains_in(field, hollow) - before
    expect gained == pouch - field.dust.pouch
      or gained >= 0 and not hollow.any(cell => field.has_room(cell))
  }
}
