import ./grid { cell_count, column_of, row_of, rows }
import ./helpers/fields { add_block, level_field, pose_of }

fn settle(edit field: Field, held: StoneId? = none) {
  var dice = Dice(1)
  for _ in 0..900 { step(edit field, held, edit dice) }
}

test "a slab comes to rest on level snow, whether it's let go above it or inside it" {
  var field = level_field(100)
  field.stones.put(0, Pose { center: vec2(100, each(20, 140, 250)), angle: 0.4 })
  settle(edit field)
  pose = pose_of(field, 0)
  expect 93 < pose.center.y < 96.5 and pose.angle.abs() < 0.12 and pose.speed == 0
}

test "a slab balances on a pedestal under its middle, and falls off one under its end" {
  var field = Field {}
  add_block(edit field, 95, 105, 100)
  add_block(edit field, 285, 293, 100)
  field.stones.put(0, Pose { center: vec2(100, 90) })
  field.stones.put(2, Pose { center: vec2(300, 90) })
  settle(edit field)
  expect pose_of(field, 0).center.y < 100
  expect pose_of(field, 2).center.y > 160 and pose_of(field, 2).center.x > 300
}

test "stones that are let go in one place end up apart, and above the bedrock" {
  var field = Field {}
  for id in 0..5 { field.stones.put(id, Pose { center: vec2(3, 170) }) }
  settle(edit field)
  for id in 0..5 {
    expect 120 < pose_of(field, id).center.y < F32(rows) and pose_of(field, id).speed == 0
  }

  expect field.stones.covering.count(set => set.count_ones() > 1) < 15
}

test "a stone that's pushed above the grid goes back in the pile" {
  var field = Field {}
  add_block(edit field, 0, 200, 64)
  for id in 0..stones.count { field.stones.put(id, Pose { center: vec2(100, 60) }) }
  settle(edit field)
  expect 0 < field.stones.in_pile() < stones.count - 3
  expect field.stones.all.all(
    stone => stone.pose is none or stone.pose is some(pose) and pose.center.y > 4
  )
}

test "a stone that's held doesn't fall" {
  var field = Field {}
  field.stones.put(3, Pose { center: vec2(50, 20) })
  settle(edit field, held: 3)
  expect pose_of(field, 3).center == vec2(50, 20)
}

// The stones that lie on the bedrock, or on one that does, and so on up.
fn grounded(field: Field) -> StoneSet {
  cells = List.filled_by(cell_count, cell => cell).filter(cell => field.stones.covers(cell))
  var borne: StoneSet = 0
  loop {
    before = borne
    for cell in cells {
      for k in 0..25 {
        row = max(row_of(cell) + k / 5 - 2, 0)
        near = cell_at(column_of(cell) + k % 5 - 2, min(row, rows - 1))
        if row >= rows or field.stones.covering[near] & borne != 0 {
          borne |= field.stones.covering[cell]
        }
      }
    }

    if borne == before { return borne }
  }
}

// A heap can take over 20 seconds to tumble down.
fn expect_to_rest_apart(edit field: Field) {
  for _ in 0..2 { settle(edit field) }
  poses = field.stones.all.map(stone => stone.pose)
  settle(edit field)
  expect field.stones.all.map(stone => stone.pose) == poses
  expect field.stones.covering.all(set => set.count_ones() <= 1)
}

test "however stones are heaped, they come to rest apart, and come down when the snow has gone" {
  set_time_limit(240s)
  var field = Field {}, dice = Dice(u32(each(0..40)))

  // The heap lies across the join, on steps of uneven height.
  for k in -10..10 {
    add_block(edit field, k * 9, k * 9 + 9, whole(135 + dice.around(12)))
  }

  for id in 0..8 {
    at = vec2(dice.around(45), 100 + dice.around(35))
    field.stones.put(id, Pose { center: at, angle: dice.around(0.6) }.moved(Vec2.zero()))
  }

  expect_to_rest_apart(edit field)
  field.snow = snow.Snowpack()
  expect_to_rest_apart(edit field)
  expect grounded(field) == 0xff
}

// How many cells that are full of snow lie inside stones.
fn snow_in_stones(field: Field) -> Int {
  List
    .filled_by(cell_count, cell => cell)
    .count(cell => field.stones.covers(cell) and field.snow.cells[cell] == snow.full)
}

test "a boulder that's dropped on a row of thin blades isn't run through by them" {
  var field = Field {}
  for k in 0..12 { add_block(edit field, 260 + k * 11, 261 + k * 11, 100) }
  field.stones.put(4, Pose { center: vec2(321, 60) })
  settle(edit field)
  expect snow_in_stones(field) == 0
}

test "no stone sinks over packed snow at any step of its fall, however thin or slanted the blades" {
  set_time_limit(120s)
  id = each(0..stones.count)
  var field = Field {}, dice = Dice(u32(id * 4 + each(0..4)))
  for k in 0..16 {
    (foot, lean) = (F32(240 + k * 10), dice.around(1))
    for height in 0..whole(30 + dice.around(10)) {
      field.snow.lay(cell_at(whole(foot + lean * F32(height)), rows - 1 - height), snow.full)
    }
  }

  field.stones.put(id, Pose { center: vec2(320 + dice.around(20), 110), angle: dice.around(3) })
  for _ in 0..300 {
    step(edit field, none, edit dice)
    footprint = field.stones.all[id].shape.footprint(pose_of(field, id))
    expect footprint.all(cell => not field.snow.has(cell))
  }

  expect pose_of(field, id).center.y > 120
}
