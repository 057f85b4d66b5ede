import shading { Vec2, vec2 }
import ./framing
import ./snow
import ./stones

test "a new world has most of its snow, and loses some to both water and vapor as the day goes on" {
  var world = World.new(1)
  (water, vapor) = (world.field.snow.water, world.field.snow.vapor)
  expect water + vapor < snow.supply / 5
  for _ in 0..100 { world.step(1) }
  expect world.field.snow.water > water and world.field.snow.vapor > vapor
}

fn rest(edit world: World, steps: Int) {
  for _ in 0..steps { world.step(0) }
}

fn drag(edit world: World, tool: Tool, from: Vec2, to: Vec2, steps: Int = 1) {
  for k in 0..=steps {
    world.point(Pointer { at: from.mix(to, F32(k) / F32(steps)), is_pressed: true }, tool)
    world.step(0)
  }

  world.point(Pointer { at: to, is_pressed: false }, tool)
}

fn center_of(world: World, id: stones.StoneId) -> Vec2 {
  world.field.stones.all[id].pose?.center else panic("The stone is in the pile.")
}

test "while the sun is stopped, no snow is lost" {
  var world = World.new(1)
  (snow_before, sun_before) = (world.field.snow, world.sun())
  rest(edit world, 20)
  expect world.field.snow == snow_before and world.sun() == sun_before
}

test "dust that's poured comes out of the pouch, and the brush puts it back" {
  var world = World.new(1)
  drag(edit world, :stone, vec2(320, 0), vec2(320, 0))
  rest(edit world, 300)
  (pouch, slab) = (world.field.dust.pouch, center_of(world, 2))
  drag(edit world, :dust, slab - vec2(0, 12), slab - vec2(0, 12), steps: 3)
  rest(edit world, 200)
  expect world.field.dust.pouch == pouch - 35 and world.field.dust.motes.is_empty()

  for y in -10..=10 by 10 {
    drag(edit world, :brush, slab + vec2(-20, F32(y)), slab + vec2(20, F32(y)), steps: 8)
  }

  expect world.field.dust.pouch == pouch and world.field.stones.in_pile() == stones.count - 2
}

test "a stone can be picked up and set down somewhere else" {
  var world = World.new(1)
  drag(edit world, :dust, center_of(world, 0) + vec2(8, 0), vec2(108, 10), steps: 10)
  expect (center_of(world, 0) - vec2(100, 10)).length() < 0.01
  expect world.field.stones.in_pile() == stones.count - 2
  rest(edit world, 300)
  expect center_of(world, 0).y > 50
}

test "once the pile is empty, the stone tool does nothing" {
  var world = World.new(1)
  for k in 0..20 {
    drag(
      edit world,
      :stone,
      vec2(F32(k) * 32, F32(k % 2) * -25),
      vec2(F32(k) * 32, F32(k % 2) * -25),
    )
  }

  expect world.field.stones.in_pile() == 0
}

test "dragging the noon mark changes the sun's path, and pours nothing" {
  var world = World.new(1)
  pouch = world.field.dust.pouch
  drag(edit world, :dust, framing.origin + world.path.noon(), vec2(0, 100))
  expect world.path == SunPath { lean: -1, breadth: 1 } and world.field.dust.pouch == pouch
}

test "left alone, the field wears down until a storm comes, and then it's whole again" {
  set_time_limit(240s)
  var world = World.new(1)
  while not world.is_snowing() and world.day() < 30 { world.step(8) }
  expect 7 < world.day() < 20
  while world.is_snowing() { world.step(1) }
  expect world.field.snow.water + world.field.snow.vapor < snow.supply / 50
  for id in 0..2 { expect center_of(world, id).y < 75 }
}
