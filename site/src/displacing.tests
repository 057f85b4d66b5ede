import shading { vec2 }
import ./dice { Dice }
import ./grid { beside, cell_at, rows }
import ./helpers/fields { add_block, hidden_grains, pose_of }
import ./slab { Pose }
import ./toppling

// Puts a stone down, with this many grains in each of its cells.
fn add_dusty_stone(edit field: Field, id: StoneId, pose: Pose, grains: dust.Grains) {
  field.stones.put(id, pose)
  for cell in field.stones.all[id].footprint { field.dust.place(cell, grains) }
}

fn dusty_cells(field: Field) -> List<Cell> {
  List.filled_by(cell_count, cell => Cell(cell)).filter(cell => field.dust.cells[cell] > 0)
}

test "grains come out just beside a stone or on top of it, however it lies, and never under it" {
  id = each(0..stones.count)
  var field = Field {}
  add_dusty_stone(edit field, id, Pose { center: vec2(each(2, 320), 90), angle: F32(id) / 3 }, 1)
  step(edit field, none)
  expect hidden_grains(field) == 0
  for cell in dusty_cells(field) {
    expect [beside(cell, -1), beside(cell, 1), cell + columns].any(
      near => field.stones.covers(near)
    )
    expect not field.stones.covers(cell - columns)
  }
}

test "a grain takes the shortest way out, even across the join" {
  var field = Field {}
  field.stones.put(1, Pose { center: vec2(320, 90.5) })
  end = field.stones.all[1].footprint.map(column_of).min() else panic("It covers nothing.")
  field.stones.put(1, Pose { center: vec2(F32(320 - end), 90.5) })
  field.dust.place(cell_at(1, 90), 5)
  step(edit field, none)
  expect dusty_cells(field) == [cell_at(-1, 90)]
}

test "a stone that's deep in a heap pushes the heap up" {
  var field = Field {}
  add_block(edit field, 60, 70, 100)
  add_block(edit field, 130, 140, 100)
  for k in 0..60 * 40 {
    field.dust.place(cell_at(70 + k % 60, rows - 1 - k / 60), dust.capacity)
  }

  field.stones.put(0, Pose { center: vec2(100, 180) })
  step(edit field, none)
  expect hidden_grains(field) == 0
  expect dusty_cells(field).all(cell => 70 <= column_of(cell) < 130 and row_of(cell) > 140)
}

test "grains that are walled in by snow wait for it to go, and so do those that are frozen in" {
  // These blades are joined only at their corners, and meet in an arch over the loose grains.
  var field = Field {}
  for height in 0..=4 {
    for side in [-1, 1] {
      field.snow.lay(cell_at(100 + side * (4 - height), rows - 1 - height), 1)
    }
  }

  (loose, frozen) = (cell_at(100, rows - 1), cell_at(96, rows - 1))
  field.dust.place(loose, 9)
  field.dust.place(frozen, 5)
  field.stones.put(1, Pose { center: vec2(100, 189) })
  step(edit field, none)
  expect dusty_cells(field) == [frozen, loose] and hidden_grains(field) == 9

  field.snow.warm(cell_at(100, rows - 5), 1, 0)
  step(edit field, none)
  expect hidden_grains(field) == 0 and field.dust.cells[frozen] == 5

  while field.snow.has(frozen) { field.snow.warm(frozen, 1, 0) }
  expect hidden_grains(field) == 5
  step(edit field, none)
  expect hidden_grains(field) == 0
}

test "grains get out through a stone that touches theirs, but not if it's held or apart" {
  // The upper stone is a lid on a shaft, whose walls run into it, and the shaft is full of dust.
  var field = Field {}, dice = Dice(1)
  field.stones.put(1, Pose { center: vec2(100, 180) })
  field.stones.put(0, Pose { center: vec2(100, 160) })
  for _ in 0..300 { toppling.step(edit field, none, edit dice) }
  resting = pose_of(field, 0)
  (lift, held) = each((0, none), (4, none), (0, StoneId.of(0)))
  lid = resting.moved(vec2(0, F32(-lift)))
  field.stones.put(0, lid)
  top = grid.whole(lid.center.y) - 2
  add_block(edit field, 60, 85, top)
  add_block(edit field, 115, 140, top)
  for row in top + 2..rows {
    for column in 85..115 {
      cell = cell_at(column, row)
      if field.stones.covering[cell] & stones.only(0) == 0 { field.dust.place(cell, dust.capacity) }
    }
  }

  before = field.dust
  step(edit field, held)
  if lift == 0 and held is none {
    expect hidden_grains(field) == 0
  } else {
    expect hidden_grains(field) > 3000 and field.dust == before
  }
}

test "a stone in the hand keeps its dust where it is, while another's is pushed out" {
  var field = Field {}
  add_dusty_stone(edit field, 0, Pose { center: vec2(100, 90) }, 2)
  in_hand = hidden_grains(field)
  add_dusty_stone(edit field, 1, Pose { center: vec2(300, 90) }, 2)
  step(edit field, 0)
  expect hidden_grains(field) == in_hand
  expect field.stones.all[0].footprint.all(cell => field.dust.cells[cell] == 2)
}
