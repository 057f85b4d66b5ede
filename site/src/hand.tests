import ./flying
import ./grid { Cell, below, beside, cell_count, rows }
import ./helpers/fields { add_block, box, grains_in }
import ./helpers/viewer { Viewer, middle_of }
import ./sliding
import ./snow

// Walls, thin blades that lean either way, and stones that hang over them, across the join.
fn rough_field(edit dice: Dice) -> Field {
  var field = Field {}
  for k in -6..6 {
    add_block(edit field, k * 14, k * 14 + whole(dice.roll() * 6), whole(150 + dice.around(20)))
    lean = dice.around(1.5).clamp(-1, 1)
    for height in 0..40 {
      column = k * 14 + 9 + whole(lean * F32(height))
      field.snow.lay(cell_at(column, rows - 1 - height), snow.full)
    }
  }

  for id in 0..3 {
    center = vec2(F32(id - 1) * 50, 140 + dice.around(10))
    field.stones.put(id, Pose { center, angle: dice.around(1) }.moved(Vec2.zero()))
  }

  field
}

// The cells that can be reached from near a place by going down and sideways through open air.
fn downhill_from(field: Field, at: Vec2) -> List<Bool> {
  var is_reached = List.filled(cell_count, false), next = List<Cell>()
  for row in whole(at.y - 2)..=whole(at.y + 2) {
    for column in whole(at.x - 2.5)..=whole(at.x + 2.5) { next.push(cell_at(column, row)) }
  }

  while next.pop() is some(cell) {
    if is_reached[cell] or field.is_solid(cell) { continue }
    is_reached[cell] = true
    next.extend([beside(cell, -1), beside(cell, 1), below(cell) else cell])
  }

  is_reached
}

test "dust that's poured in the open air lands, without going up or through anything" {
  set_time_limit(120s)
  var dice = Dice(u32(each(0..20))), path = sun.usual_path, hand = Hand()
  clean = rough_field(edit dice)
  hand.follow(Pointer { at: vec2(0, 0), is_pressed: true }, :dust, clean, path)
  for _ in 0..6 {
    var field = copy clean
    at = vec2(dice.around(80), 150 + dice.around(30))
    if field.is_solid(cell_at(whole(at.x), whole(at.y))) { continue }
    hand.follow(Pointer { at, is_pressed: true }, :dust, field, path)
    for _ in 0..2 { hand.act(edit field, edit path, edit dice) }
    for _ in 0..110 {
      flying.step(edit field, none, edit dice)
      sliding.step(edit field, edit dice)
    }

    expect field.dust.cells.sum() == 2 * grains_per_step
    is_reached = downhill_from(field, at)
    for cell, grains in field.dust.cells {
      if grains > 0 { expect is_reached[cell] }
    }
  }
}

test "the brush leaves dust that's frozen into the snow" {
  var viewer = Viewer.starting_over(:brush)
  under_the_brush = box(311, 322, top: 120, bottom: 131)
  expect grains_in(viewer.studio.world.field, under_the_brush) == 27
  viewer.tap(middle_of(316, 125))
  viewer.take_steps(1)
  field = viewer.studio.world.field
  expect grains_in(field, under_the_brush) == 27 and field.dust.pouch == 36_477
}
