import random
import shading { vec2 }
import ./helpers/viewer { Viewer, is_just_like, pixel }
import ./readout { Readout }

fn can_go_back(viewer: Viewer) -> Bool { viewer.studio.timeline.can_go_back(viewer.studio.world) }

// The day, the name and the share of snow of each moment, going back as far as there are any.
fn go_all_the_way_back(edit viewer: Viewer) -> List<(Int, Occasion?, Int)> {
  var seen = List<(Int, Occasion?, Int)>()
  while can_go_back(viewer) {
    viewer.send(:back)
    seen.push(
      (viewer.studio.world.day(), viewer.studio.brought_back, Readout.of(viewer.studio.world).snow)
    )
  }

  seen
}

test "Back undoes a stone and then a pour, Forward redoes both, and fifty presses are remembered" {
  set_time_limit(120s)
  var viewer = Viewer.on_a_phone(:dust)
  viewer.send(:toggle_pause)
  viewer.point(pixel(195, 300))
  viewer.wait(10s)
  viewer.point(pixel(195, 300), is_pressed: false)
  poured = viewer.studio.world
  viewer.tool = :stone
  viewer.tap(pixel(300, 300))
  viewer.wait(1s)
  left = viewer.studio.world
  expect left.field.stones.in_pile() == 13 and left.field.dust.pouch == 32_270

  viewer.send(:back)
  expect viewer.studio.world.field.stones.in_pile() == 14
    and is_just_like(viewer.studio.world, poured)
  viewer.send(:back)
  expect viewer.studio.world.field.dust.pouch == 36_477 and not can_go_back(viewer)
  for _ in 0..2 { viewer.send(:forward) }
  expect is_just_like(viewer.studio.world, left) and not viewer.studio.timeline.can_go_forward()

  viewer.tool = :dust
  for _ in 0..60 { viewer.tap(pixel(195, 300)) }
  expect go_all_the_way_back(edit viewer).size == 50
  expect viewer.studio.world.field.dust.pouch == 32_270 - 10 * 7
}

// The opening field, left alone until the middle of day 5.
fn watched() -> Viewer {
  var viewer = Viewer.on_a_phone(:dust)
  viewer.wait(104s)
  viewer
}

test "each dawn is remembered, and then the opening" {
  set_time_limit(240s)
  var viewer = watched()
  expect go_all_the_way_back(edit viewer) == [
    (5, some(Occasion.dawn), 53),
    (4, :dawn, 59),
    (3, :dawn, 67),
    (2, :dawn, 74),
    (1, :opening, 82),
  ]
}

test "each dawn is there once, however the days are hurried" {
  set_time_limit(240s)
  var viewer = Viewer.on_a_phone(:dust), rng = random.new(each(0..3))
  while viewer.studio.world.day() < 5 {
    if rng.below(7) == 0 { viewer.send(:toggle_speed) }
    viewer.studio.step()
  }

  viewer.wait(1s)
  expect go_all_the_way_back(edit viewer).map(seen => (seen.0, seen.1))
    == [(5, some(Occasion.dawn)), (4, :dawn), (3, :dawn), (2, :dawn), (1, :opening)]
}

test "panning keeps the later moments, but a stone drops them, and its dawn isn't listed twice" {
  set_time_limit(240s)
  var viewer = watched()
  for _ in 0..3 { viewer.send(:back) }
  dawn = viewer.studio.world
  viewer.tool = :stone
  viewer.flick(pixel(300, 620), pixel(100, 620))
  viewer.send(:pan_by(0.1))
  pan = viewer.studio.panning.pan
  viewer.send(:forward)
  expect viewer.studio.world.day() == 4
  viewer.send(:back)

  viewer.tap(pixel(195, 300))
  viewer.wait(1s)
  expect viewer.studio.world.field.stones.in_pile() == 13 and viewer.studio.is_paused
  expect not viewer.studio.timeline.can_go_forward()
  viewer.send(:back)
  expect viewer.studio.brought_back == :dawn and is_just_like(viewer.studio.world, dawn)
  viewer.send(:back)
  expect viewer.studio.brought_back == :dawn and viewer.studio.world.day() == 2
  expect viewer.studio.panning.pan == pan
}

fn sit_out_a_storm(edit viewer: Viewer) {
  while not viewer.studio.world.is_snowing() { viewer.studio.step() }
  while viewer.studio.world.is_snowing() { viewer.studio.step() }
}

test "the moment before a storm that comes by itself holds still, and then the storm comes again" {
  set_time_limit(240s)
  var viewer = Viewer.on_a_phone(:dust)
  viewer.send(:toggle_speed)
  sit_out_a_storm(edit viewer)
  after = viewer.studio.world
  while viewer.studio.brought_back != :storm { viewer.send(:back) }
  before = viewer.studio.world
  expect before.day() == 12 and before.overcast() == 0 and not before.is_snowing()
  expect Readout.of(before).snow == 13
  viewer.wait(60s)
  expect viewer.studio.world == before

  kept = saved.write(before, 7)
  viewer.send(:toggle_pause)
  sit_out_a_storm(edit viewer)
  expect is_just_like(viewer.studio.world, after)
  viewer.send(:open(kept))
  expect viewer.studio.world.is_same_as(before) and viewer.studio.panning.pan == 7
  expect go_all_the_way_back(edit viewer).count(seen => seen.1 == :storm) == 1
}

test "each way of going on lets the dust fall and drops the later moments" {
  var viewer = Viewer.on_a_phone(:dust)
  viewer.tap(pixel(195, 300))
  viewer.tap(pixel(195, 300))
  viewer.send(:back)
  hanging = viewer.studio.world.field.dust.motes[0]
  viewer.wait(1s)
  expect viewer.studio.world.field.dust.motes[0] == hanging
    and viewer.studio.timeline.can_go_forward()

  // The first press is on the sun's ring, and the second is in the open sky.
  (order, stays_paused) = each(
    (Order.toggle_pause, false),
    (Order.toggle_speed, false),
    (Order.storm, false),
    (Order.lean(0), true),
    (Order.breadth(0), true),
    (Order.point(vec2(283.0 / 390, 214.0 / 780), true), true),
    (Order.point(vec2(0.1, 0.1), true), true),
  )

  viewer.send(order)
  viewer.studio.step()
  expect viewer.studio.world.field.dust.motes[0] != hanging
  expect viewer.studio.is_paused == stays_paused and not viewer.studio.timeline.can_go_forward()
}

test "bringing a world back ends a press, however long it's still held" {
  var viewer = Viewer.on_a_phone(each(Tool.all))
  viewer.wait(1s)
  y: F32 = each(300, 620)
  viewer.point(pixel(195, y))
  viewer.send(each(Order.back, Order.start_over))
  (world, pan) = (viewer.studio.world, viewer.studio.panning.pan)
  viewer.point(pixel(250, y))
  viewer.wait(1s)
  viewer.point(pixel(250, y), is_pressed: false)
  expect is_just_like(viewer.studio.world, world) and viewer.studio.panning.pan == pan

  viewer.point(pixel(250, 300))
  expect viewer.studio.brought_back is none
}

test "a press that changes nothing makes no second moment, and Back passes over the one in view" {
  set_time_limit(120s)
  var viewer = Viewer.on_a_phone(:dust)
  viewer.wait(1s)
  viewer.send(:toggle_pause)

  // The last few grains cling to the slopes for a minute or two.
  loop {
    before = viewer.studio.world.field
    viewer.wait(25s)
    if viewer.studio.world.field == before { break }
  }

  viewer.tool = :brush
  for _ in 0..3 {
    viewer.tap(pixel(100, 100))
    viewer.wait(1s)
  }

  expect go_all_the_way_back(edit viewer) == [(1, some(Occasion.opening), 82)]
}

test "Start over brings back the opening field where the picture is, and Back undoes it" {
  var viewer = Viewer.on_a_phone(:dust)
  viewer.send(:lean(-1))
  viewer.send(:pan_by(0.5))
  viewer.tool = :stone
  viewer.tap(pixel(195, 300))
  viewer.send(:storm)
  viewer.wait(3s)
  left = viewer.studio.world
  for _ in 0..2 { viewer.send(:start_over) }
  expect is_just_like(viewer.studio.world, World.new(1)) and viewer.studio.is_paused
  viewer.send(:back)
  expect is_just_like(viewer.studio.world, left) and viewer.studio.panning.pan == 115
}

// Obeys an order, and says whether it was work.
fn works(edit viewer: Viewer, next: Order) -> Bool {
  is_work = viewer.studio.is_work(next, viewer.camera)
  viewer.send(next)
  is_work
}

test "a press on the foreground is work once it pans, and a control is when it has something to do" {
  var viewer = Viewer.on_a_phone(:dust)
  expect not works(edit viewer, :back)
    and not works(edit viewer, :forward)
    and not works(edit viewer, :keep)
  expect not works(edit viewer, :point(vec2(0.5, 0.9), true))
    and works(edit viewer, :point(vec2(0.4, 0.9), true))
  expect not works(edit viewer, :point(vec2(0.3, 0.9), false)) and works(edit viewer, :pan_by(0.1))
  expect works(edit viewer, :storm) and not works(edit viewer, :storm)
  expect works(edit viewer, :toggle_pause) and works(edit viewer, :storm)

  // Back ends the press, which then does nothing as it moves.
  expect works(edit viewer, :point(vec2(0.5, 0.3), true))
    and works(edit viewer, :point(vec2(0.4, 0.3), true))
  expect works(edit viewer, :back) and not works(edit viewer, :point(vec2(0.3, 0.3), true))
  expect works(edit viewer, :forward) and works(edit viewer, :open(saved.write(World.new(1), 0)))
}

test "after Start over, the sun carves just the same, down to the last unit of snow" {
  set_time_limit(240s)
  var viewer = Viewer.starting_over(:dust), at_dawn = List<Int>()
  viewer.send(:toggle_pause)
  for day in 2..=6 {
    while viewer.studio.world.day() < day { viewer.take_steps(1) }
    at_dawn.push(viewer.studio.world.field.snow.cells.sum())
  }

  expect at_dawn == [607_862_831, 547_504_320, 488_087_784, 428_365_891, 369_717_357]
}

test "Start over pauses the sun, but the days are still hurried when it goes on" {
  var viewer = Viewer.starting_over(:dust)
  for order in [Order.toggle_speed, :start_over] { viewer.send(order) }
  expect viewer.studio.is_paused and viewer.studio.is_fast
  viewer.send(:toggle_pause)
  viewer.take_steps(299)
  expect viewer.studio.world.day() == 1
  viewer.take_steps(1)
  expect viewer.studio.world.day() == 2
}
