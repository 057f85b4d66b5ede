import random
import shading { Vec2, vec2 }
import ./dust { Mote }
import ./framing
import ./grid { Cell, above, below, beside, columns, rows }
import ./helpers/fields { box, grains_in, hidden_grains, open_cells, pose_of }
import ./slab { Pose }
import ./snow
import ./stones

test "a new world has most of its snow, and loses some to both water and vapor as the day goes on" {
  var world = World.new(1)
  (water, vapor) = (world.field.snow.water, world.field.snow.vapor)
  expect water + vapor < snow.supply / 5
  for _ in 0..100 { world.step(1) }
  expect world.field.snow.water > water and world.field.snow.vapor > vapor
}

fn rest(edit world: World, steps: Int) {
  for _ in 0..steps { world.step(0) }
}

fn drag(edit world: World, tool: Tool, from: Vec2, to: Vec2, steps: Int = 1) {
  for k in 0..=steps {
    world.point(Pointer { at: from.mix(to, F32(k) / F32(steps)), is_pressed: true }, tool)
    world.step(0)
  }

  world.point(Pointer { at: to, is_pressed: false }, tool)
}

fn center_of(world: World, id: stones.StoneId) -> Vec2 { pose_of(world.field, id).center }

test "while the sun is stopped, no snow is lost" {
  var world = World.new(1)
  (snow_before, sun_before) = (world.field.snow, world.sun())
  rest(edit world, 20)
  expect world.field.snow == snow_before and world.sun() == sun_before
}

test "dust that's poured comes out of the pouch, and the brush puts it back" {
  var world = World.new(1)
  drag(edit world, :stone, vec2(320, 0), vec2(320, 0))
  rest(edit world, 300)
  (pouch, slab) = (world.field.dust.pouch, center_of(world, 2))
  drag(edit world, :dust, slab - vec2(0, 12), slab - vec2(0, 12), steps: 3)
  rest(edit world, 200)
  expect world.field.dust.pouch == pouch - 35 and world.field.dust.motes.is_empty()

  for y in -10..=10 by 10 {
    drag(edit world, :brush, slab + vec2(-20, F32(y)), slab + vec2(20, F32(y)), steps: 8)
  }

  expect world.field.dust.pouch == pouch and world.field.stones.in_pile() == stones.count - 2
}

test "dust that's poured beside a pedestal doesn't end up on top of its slab" {
  var world = World.new(1)
  slab = center_of(world, 0)
  drag(edit world, :dust, slab + vec2(12, 14), slab + vec2(12, 14), steps: 30)
  rest(edit world, 200)
  for row in 0..grid.whole(slab.y) {
    for column in 220..270 {
      expect world.field.dust.cells[grid.cell_at(column, row)] == 0
    }
  }
}

fn sit_out_a_storm(edit world: World) {
  world.call_storm()
  while world.is_snowing() { world.step(1) }
}

// Fresh snow, with 4,200 grains heaped on column 320.
fn heaped_world() -> World {
  var world = World.new(1)
  sit_out_a_storm(edit world)
  drag(edit world, :dust, vec2(320, 10), vec2(320, 10), steps: 598)

  // The last few grains cling to its sides for a minute or two.
  loop {
    before = world.field.dust
    rest(edit world, 1500)
    if world.field.dust == before { return world }
  }
}

test "a stone that's dropped on a heap sinks to the snow, and all of the dust still shows" {
  set_time_limit(240s)
  var world = heaped_world()
  around = box(275, 365)
  showing = grains_in(world.field, open_cells(world.field, around))
  drag(edit world, :stone, vec2(320, 10), vec2(320, 10))
  rest(edit world, 600)
  expect is_on_snow(world, 2) and world.field.dust.pouch == 32_277
  expect hidden_grains(world.field) == 0
  expect showing >= 4200 and grains_in(world.field, open_cells(world.field, around)) == showing
}

test "a stone that's carried through a heap leaves it as it was" {
  set_time_limit(240s)
  var world = heaped_world(), most_hidden = 0
  before = world.field.dust
  for column in 280..380 {
    world.point(Pointer { at: vec2(F32(column), 55), is_pressed: true }, :stone)
    world.step(0)
    most_hidden = max(most_hidden, hidden_grains(world.field))
  }

  expect most_hidden > 1000 and world.field.dust == before
}

test "a stone that's carried through falling dust doesn't catch or lift any" {
  var world = World { field: Field {}, dice: Dice(1) }
  drag(edit world, :dust, vec2(320, 10), vec2(320, 10), steps: 30)
  world.point(Pointer { at: vec2(320, 25), is_pressed: true }, :stone)
  rest(edit world, 60)
  expect world.field.dust.cells.sum() == 0 and world.field.dust.motes.all(mote => mote.at.y > 40)
}

// A blade that leans to the right from this column, over the bare bedrock.
fn under_a_blade(foot: Int) -> World {
  var field = Field {}
  for k in 0..60 {
    field.snow.lay(grid.cell_at(foot + k, rows - 1 - k), snow.full / 2)
  }

  World { field, dice: Dice(1) }
}

fn is_all_dust_under_the_blade(field: Field, foot: Int) -> Bool {
  for cell, grains in field.dust.cells {
    along = (grid.column_of(cell) - foot).floor_mod(columns)
    if grains > 0 and not (rows - 1 - grid.row_of(cell) < along < 200) { return false }
  }

  field.dust.motes.is_empty()
}

test "a falling grain that a stone catches under a blade doesn't come out over the blade" {
  var world = under_a_blade(100)
  world.field.dust.throw(Mote { at: vec2(112, 186), velocity: Vec2.zero() })
  world.field.stones.put(1, Pose { center: vec2(115, 182) })
  rest(edit world, 200)
  expect is_all_dust_under_the_blade(world.field, 100)
}

test "dust falls just as it would with no stone, wherever one is carried" {
  var world = World { field: Field {}, dice: Dice(1) }, dice = Dice(u32(each(0..8)))
  drag(edit world, :dust, vec2(-20, 10), vec2(20, 10), steps: 30)
  var untouched = copy world
  for _ in 0..120 {
    at = vec2(dice.around(40), 60 + dice.around(60))
    world.point(Pointer { at, is_pressed: true }, :stone)
    world.step(0)
    untouched.step(0)
  }

  expect world.hand.held_stone() == 0 and world.field.dust == untouched.field.dust
}

test "no stone gets dust through a thin blade, whether the dust is falling or has landed" {
  set_time_limit(120s)
  id = each(0..stones.count)
  var world = under_a_blade(-20), dice = Dice(u32(id))
  for _ in 0..400 {
    along = 20 + dice.around(15)
    at = vec2(along - 20, F32(rows) - 0.5 - dice.roll() * (along - 3))
    world.field.dust.throw(Mote { at, velocity: Vec2.zero() })
    world.field.dust.place(grid.cell_at(grid.whole(at.x), grid.whole(at.y)), 2)
  }

  pose = Pose { center: vec2(dice.around(10), 165), angle: dice.around(1) }
  world.field.stones.put(id, pose.moved(Vec2.zero()))
  rest(edit world, 200)
  expect is_all_dust_under_the_blade(world.field, -20)
}

test "a storm leaves no dust inside the stones" {
  set_time_limit(240s)
  var world = World.new(1)
  drag(edit world, :dust, vec2(200, 10), vec2(440, 10), steps: 598)
  for column in [210, 290, 330, 380] {
    drag(edit world, :stone, vec2(F32(column), 10), vec2(F32(column), 10))
    rest(edit world, 120)
  }

  while world.day() < 6 { world.step(8) }
  sit_out_a_storm(edit world)
  rest(edit world, 600)
  expect world.field.stones.in_pile() == stones.count - 6
  expect hidden_grains(world.field) == 0
}

// Whether a grain could get from a cell to open air that's beside or on top of a stone, going
// through stones that aren't held, and no snow.
fn has_way_out(world: World, from: Cell) -> Bool {
  field = world.field
  covering = field.stones.covering
  held = world.hand.held_stone().map(id => stones.only(id)) else 0
  var seen = Set<Cell>(), next: List<Cell> = [from]
  while next.pop() is some(cell) {
    if seen.has(cell) or field.snow.has(cell) or covering[cell] & ~held == 0 { continue }
    seen.add(cell)
    for near in [beside(cell, -1), beside(cell, 1), above(cell) else cell, below(cell) else cell] {
      is_underneath = covering[above(near) else near] & covering[cell] != 0
      if not (is_underneath or field.is_solid(near) or field.dust.room_in(near) == 0) {
        return true
      }

      next.push(near)
    }
  }

  false
}

test "however dust and stones are thrown together, no grain that has a way out stays hidden" {
  set_time_limit(240s)
  var world = World.new(1), rng = random.new(each(0..6))
  for _ in 0..40 {
    // All this is crowded about the join, in the air and inside the snow and the heaps.
    from = vec2(F32(rng.between(-50, 50)), F32(rng.between(0, 120)))
    to = vec2(F32(rng.between(-50, 50)), F32(rng.between(0, 120)))
    tool = rng.choice([Tool.dust, :dust, :stone, :stone, :brush, :melt]) else :dust
    drag(edit world, tool, from, to, steps: if tool is :dust { 200 } else { 5 })
    if rng.below(12) == 0 { world.call_storm() }
    pace = rng.below(9)
    for _ in 0..rng.between(1, 120) { world.step(pace) }

    all = world.field.dust
    expect all.cells.sum() + all.motes.size + all.pouch == 40_000
    for cell, grains in all.cells {
      if grains > 0 { expect not has_way_out(world, cell) }
    }
  }
}

test "a stone can be picked up and set down somewhere else" {
  var world = World.new(1)
  drag(edit world, :dust, center_of(world, 0) + vec2(8, 0), vec2(108, 10), steps: 10)
  expect (center_of(world, 0) - vec2(100, 10)).length() < 0.01
  expect world.field.stones.in_pile() == stones.count - 2
  rest(edit world, 300)
  expect center_of(world, 0).y > 50
}

fn is_on_snow(world: World, id: stones.StoneId) -> Bool {
  stone = world.field.stones.all[id]
  pose = stone.pose else return false
  stone.shape.footprint(pose).any(cell => world.field.snow.has(cell + 2 * columns))
}

test "stones that lean on each other come down when the ones under them are brushed away" {
  var world = World.new(1)
  for at in [vec2(301, 57), vec2(311, 48), vec2(333, 23), vec2(333, 12)] {
    for is_pressed in [true, false] { world.point(Pointer { at, is_pressed }, :stone) }
    rest(edit world, 120)
  }

  for id in [2, 3] {
    drag(edit world, :brush, center_of(world, id), center_of(world, id))
  }

  rest(edit world, 400)
  expect world.field.stones.in_pile() == stones.count - 4
  expect is_on_snow(world, 4) or is_on_snow(world, 5)
}

test "once the pile is empty, the stone tool does nothing" {
  var world = World.new(1)
  for k in 0..20 {
    at = vec2(F32(k) * 32, 12 + F32(k % 2) * 22)
    drag(edit world, :stone, at, at)
  }

  expect world.field.stones.in_pile() == 0
}

test "dragging the noon mark changes the sun's path, and pours nothing" {
  var world = World.new(1)
  pouch = world.field.dust.pouch
  drag(edit world, :dust, framing.origin + world.path.noon(), vec2(0, 100))
  expect world.path == SunPath { lean: -1, breadth: 1 } and world.field.dust.pouch == pouch
}

test "left alone, the field wears down until a storm comes, and then it's whole again" {
  set_time_limit(240s)
  var world = World.new(1)
  while not world.is_snowing() and world.day() < 30 { world.step(8) }
  expect 7 < world.day() < 20
  while world.is_snowing() { world.step(1) }
  expect world.field.snow.water + world.field.snow.vapor < snow.supply / 50
  for id in 0..2 { expect center_of(world, id).y < 75 }
}

type Across = Int where -200 <= it <= 900
type Down = Int where -300 <= it <= 400
type Tenths = Int where 0 <= it <= 10
type Move = press(Tool, Across, Down) | let_go | leave | aim(Tenths, Tenths) | storm | wait(Pace)

// Takes a step, in which no stone may leave the field but under the brush or at its very top.
fn step_watching_stones(edit world: World, pace: Pace) {
  heights = world.field.stones.all.map(stone => stone.pose?.center.y)
  world.step(pace)
  for id, stone in world.field.stones.all {
    if stone.pose is none and heights[id] is some(y) {
      expect world.hand.grip is :brushing or y < stone.shape.half_size.length() + 1
    }
  }
}

test "each stone that a storm lifts off a stack is counted, and one that's brushed away isn't" {
  set_time_limit(240s)
  var world = World.new(1)
  while world.day() < 6 { world.step(8) }
  for _ in 0..8 {
    drag(edit world, :stone, vec2(320, -10), vec2(320, -10))
    rest(edit world, 120)
  }

  // The stack can be too high already.
  drag(edit world, :brush, center_of(world, 1), center_of(world, 1))
  before = world.stacked_too_high
  expect world.field.stones.in_pile() == 7 + before

  sit_out_a_storm(edit world)
  expect world.stacked_too_high > before
  expect world.field.stones.in_pile() == 7 + world.stacked_too_high
  expect world.field.stones.all.count(stone => stone.pose is not none) == 9 - world.stacked_too_high
}

fn play(edit world: World, move: Move) {
  match move {
    :press(tool, x, y) => world.point(Pointer { at: vec2(F32(x), F32(y)), is_pressed: true }, tool)
    :let_go => world.point(Pointer { at: vec2(0, 0), is_pressed: false }, :dust)
    :leave => world.point(none, :dust)
    :aim(lean, breadth) => world.path = SunPath {
      lean: F32(lean) / 5 - 1,
      breadth: F32(breadth) / 10,
    }
    :storm => world.call_storm()
    :wait(pace) => for _ in 0..30 { step_watching_stones(edit world, pace) }
  }

  step_watching_stones(edit world, 1)
}

fn expect_all_in_sight(world: World) {
  for id, stone in world.field.stones.all {
    pose = stone.pose else continue
    expect 0 <= pose.center.x <= F32(columns) and 0 < pose.center.y < F32(rows)
    expect world.field.stones.covering.count(set => set & stones.only(id) != 0) > 150
  }

  expect world.field.dust.motes.all(mote => mote.at.is_finite() and mote.at.y < F32(rows + 220))
}

test "whatever the viewer does, no stone or grain goes out of reach" {
  set_time_limit(240s)
  var world = World.new(1), rng = random.new(each(0..4))
  for _ in 0..300 {
    tool = rng.choice([Tool.dust, :dust, :stone, :stone, :stone, :brush, :melt]) else :dust
    play(edit world, match rng.below(40) {
      0 => :storm
      1..=2 => :aim(rng.below(11), rng.below(11))
      3 => :leave
      4..=14 => :let_go
      15..=24 => :wait(rng.below(9))
      else => :press(tool, rng.between(-200, 900), rng.between(-300, 400))
    })

    expect_all_in_sight(world)
  }

  world.point(none, :dust)
  rest(edit world, 900)
  expect world.field.dust.motes.is_empty()
}
