import ./snow

test "a new world has most of its snow, and loses some to both water and vapor as the day goes on" {
  var world = World.new(1)
  (water, vapor) = (world.field.snow.water, world.field.snow.vapor)
  expect water + vapor < snow.supply / 5
  for _ in 0..100 { world.step() }
  expect world.field.snow.water > water and world.field.snow.vapor > vapor
}
