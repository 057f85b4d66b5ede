import random
import shading { vec2 }
import ./dust { Mote }
import ./field { Field }
import ./framing
import ./grid { Cell, cell_at, cell_count, column_of, columns, row_of }
import ./helpers/fields { box, grains_in, hidden_grains, hollow_at, open_cells, pose_of }
import ./helpers/viewer { Viewer, is_just_like, middle_of, pixel }
import ./readout { Readout }
import ./slab { Pose }
import ./snow
import ./sun
import ./thumbnail { Thumbnail }

test "a stone that's dragged past the window's edge is let go where it can still be seen" {
  camera = framing.camera(1.2)
  var studio = Studio(World.new(1))
  from = pose_of(studio.world.field, 0).center
  studio.obey(:point(framing.uv_of(camera, from), true), :dust, camera)
  for is_pressed in [true, false] {
    studio.obey(:point(vec2(1.2, 0.3), is_pressed), :dust, camera)
  }

  to = pose_of(studio.world.field, 0).center
  expect 0.99 < framing.uv_of(camera, to).x < 1.01
}

test "the hand is at the place in the window that's nearest to the pointer" {
  var studio = Studio(World.new(1)), rng = random.new(1)
  for _ in 0..3000 {
    // The pointer's place is in hundredths of the window.
    (x, y) = (rng.between(-500, 600), rng.between(-500, 600))
    camera = framing.camera(F32(rng.between(20, 600)) / 100)
    studio.obey(:point(vec2(F32(x), F32(y)) / 100, rng.below(2) == 0), :dust, camera)
    seen =
      framing.uv_of(camera, studio.world.hand.at else panic("The hand is off the picture.")) * 100
    expect (seen - vec2(F32(x.clamp(0, 100)), F32(y.clamp(0, 100)))).length() < 0.01
  }
}

// How far a stone's center is from a column, going the shorter way.
fn miss(viewer: Viewer, id: Int, column: F32) -> F32 {
  pose = pose_of(viewer.studio.world.field, id)
  pose.to_local(vec2(column, pose.center.y)).length()
}

test "a press below the bedrock's line slides the field wherever it goes, and works no tool" {
  var viewer = Viewer.on_a_phone(each(Tool.all))
  before = viewer.studio.world
  viewer.flick(pixel(200, 598), pixel(-68, 360))
  expect (viewer.studio.pan.offset - 158).abs() < 0.1
  expect viewer.studio.world.field == before.field and viewer.studio.world.path == before.path

  // The stone at column 478 is now in the middle.
  viewer.tool = :brush
  viewer.point(pixel(195, 360))
  expect viewer.studio.world.field.stones.all[1].pose is none
    and viewer.studio.world.field.stones.in_pile() == 15
}

test "a press above the bedrock's line stays with its tool, even in the foreground" {
  var viewer = Viewer.on_a_phone(:stone)
  viewer.flick(pixel(195, 596), pixel(390, 700))
  expect viewer.studio.pan.offset == 0 and miss(viewer, 2, 435) < 0.01
}

test "after 200 laps either way, a stone is still set down under the pointer" {
  var viewer = Viewer.on_a_phone(:stone)
  way = each(-1, 1)
  for _ in 0..200 * 16 { viewer.send(:slide(F32(way * 40) / 230)) }
  viewer.point(pixel(195, 300))
  expect miss(viewer, 2, 320) < 0.05
}

test "a stone in the hand stays under the pointer while the field slides" {
  var viewer = Viewer.on_a_phone(:stone)
  viewer.point(pixel(195, 300))
  for k in 1..=40 {
    viewer.send(:slide(-0.1))
    expect miss(viewer, 2, F32(320 - 23 * k)) < 0.01
  }
}

test "dust is poured under the pointer, and the ring is held where it shows, however far it's slid" {
  var viewer = Viewer.on_a_phone(:dust)
  viewer.send(:slide(2))
  viewer.tap(pixel(195, 300))
  motes = viewer.studio.world.field.dust.motes
  expect motes.size == 7 and motes.all(mote => (mote.at.x - F32(columns) - 140).abs() < 3)

  viewer.point(pixel(283, 214))
  path = viewer.studio.world.path
  expect viewer.studio.world.hand.grip is :noon and (path.lean - sun.usual_path.lean).abs() < 0.01
  viewer.send(:slide(0.37))
  expect viewer.studio.world.path == path
}

test "a world that's slid to and fro goes just as one that's left alone, in sun and in storm" {
  set_time_limit(120s)
  var viewer = Viewer.on_a_phone(:dust), alone = World.new(1), rng = random.new(1)
  for k in 0..600 {
    viewer.tool = Tool.all[k % Tool.all.size]
    at = pixel(F32(rng.below(390)), F32(rng.between(600, 780)))
    viewer.point(at, is_pressed: rng.below(8) > 0)
    viewer.send(:slide(F32(rng.between(-100, 100)) / 100))
    if k == 300 {
      viewer.send(:storm)
      alone.call_storm()
    }

    viewer.studio.step()
    alone.step(1)
  }

  expect viewer.studio.pan.offset != 0
  expect viewer.studio.world.field == alone.field and viewer.studio.world.sun() == alone.sun()
}

fn can_go_back(viewer: Viewer) -> Bool { viewer.studio.timeline.can_go_back(viewer.studio.world) }

// The day, the name and the share of snow of each moment, going back as far as there are any.
fn go_all_the_way_back(edit viewer: Viewer) -> List<(Int, Occasion?, Int)> {
  var seen = List<(Int, Occasion?, Int)>()
  while can_go_back(viewer) {
    viewer.send(:back)
    seen.push(
      (viewer.studio.world.day(), viewer.studio.brought_back, Readout.of(viewer.studio.world).snow)
    )
  }

  seen
}

test "Back undoes a stone and then a pour, Forward redoes both, and fifty presses are remembered" {
  set_time_limit(120s)
  var viewer = Viewer.on_a_phone(:dust)
  viewer.send(:toggle_pause)
  viewer.point(pixel(195, 300))
  viewer.wait(10s)
  viewer.point(pixel(195, 300), is_pressed: false)
  poured = viewer.studio.world
  viewer.tool = :stone
  viewer.tap(pixel(300, 300))
  viewer.wait(1s)
  left = viewer.studio.world
  expect left.field.stones.in_pile() == 13 and left.field.dust.pouch == 32_270

  viewer.send(:back)
  expect viewer.studio.world.field.stones.in_pile() == 14
    and is_just_like(viewer.studio.world, poured)
  viewer.send(:back)
  expect viewer.studio.world.field.dust.pouch == 36_477 and not can_go_back(viewer)
  for _ in 0..2 { viewer.send(:forward) }
  expect is_just_like(viewer.studio.world, left) and not viewer.studio.timeline.can_go_forward()

  viewer.tool = :dust
  for _ in 0..60 { viewer.tap(pixel(195, 300)) }
  expect go_all_the_way_back(edit viewer).size == 50
  expect viewer.studio.world.field.dust.pouch == 32_270 - 10 * 7
}

// The opening field, left alone until the middle of day 5.
fn watched() -> Viewer {
  var viewer = Viewer.on_a_phone(:dust)
  viewer.wait(104s)
  viewer
}

test "each dawn is remembered, and then the opening" {
  set_time_limit(240s)
  var viewer = watched()
  expect go_all_the_way_back(edit viewer) == [
    (5, some(Occasion.dawn), 53),
    (4, :dawn, 59),
    (3, :dawn, 67),
    (2, :dawn, 74),
    (1, :opening, 82),
  ]
}

test "each dawn is there once, however the days are hurried" {
  set_time_limit(240s)
  var viewer = Viewer.on_a_phone(:dust), rng = random.new(each(0..3))
  while viewer.studio.world.day() < 5 {
    if rng.below(7) == 0 { viewer.send(:toggle_speed) }
    viewer.studio.step()
  }

  viewer.wait(1s)
  expect go_all_the_way_back(edit viewer).map(seen => (seen.0, seen.1))
    == [(5, some(Occasion.dawn)), (4, :dawn), (3, :dawn), (2, :dawn), (1, :opening)]
}

test "sliding keeps the later moments, but a stone drops them, and its dawn isn't listed twice" {
  set_time_limit(240s)
  var viewer = watched()
  for _ in 0..3 { viewer.send(:back) }
  dawn = viewer.studio.world
  viewer.tool = :stone
  viewer.flick(pixel(300, 620), pixel(100, 620))
  viewer.send(:slide(0.1))
  offset = viewer.studio.pan.offset
  viewer.send(:forward)
  expect viewer.studio.world.day() == 4
  viewer.send(:back)

  viewer.tap(pixel(195, 300))
  viewer.wait(1s)
  expect viewer.studio.world.field.stones.in_pile() == 13 and viewer.studio.is_paused
  expect not viewer.studio.timeline.can_go_forward()
  viewer.send(:back)
  expect viewer.studio.brought_back == :dawn and is_just_like(viewer.studio.world, dawn)
  viewer.send(:back)
  expect viewer.studio.brought_back == :dawn and viewer.studio.world.day() == 2
  expect viewer.studio.pan.offset == offset
}

fn sit_out_a_storm(edit viewer: Viewer) {
  while not viewer.studio.world.is_snowing() { viewer.studio.step() }
  while viewer.studio.world.is_snowing() { viewer.studio.step() }
}

test "the moment before a storm that comes by itself holds still, and then the storm comes again" {
  set_time_limit(240s)
  var viewer = Viewer.on_a_phone(:dust)
  viewer.send(:toggle_speed)
  sit_out_a_storm(edit viewer)
  after = viewer.studio.world
  while viewer.studio.brought_back != :storm { viewer.send(:back) }
  before = viewer.studio.world
  expect before.day() == 12 and before.overcast() == 0 and not before.is_snowing()
  expect Readout.of(before).snow == 13
  viewer.wait(60s)
  expect viewer.studio.world == before

  kept = saved.write(before, 7)
  viewer.send(:toggle_pause)
  sit_out_a_storm(edit viewer)
  expect is_just_like(viewer.studio.world, after)
  viewer.send(:open(kept))
  expect viewer.studio.world.is_same_as(before) and viewer.studio.pan.offset == 7
  expect go_all_the_way_back(edit viewer).count(seen => seen.1 == :storm) == 1
}

test "each way of going on lets the dust fall and drops the later moments" {
  var viewer = Viewer.on_a_phone(:dust)
  viewer.tap(pixel(195, 300))
  viewer.tap(pixel(195, 300))
  viewer.send(:back)
  hanging = viewer.studio.world.field.dust.motes[0]
  viewer.wait(1s)
  expect viewer.studio.world.field.dust.motes[0] == hanging
    and viewer.studio.timeline.can_go_forward()

  // The first press is on the sun's ring, and the second is in the open sky.
  (order, stays_paused) = each(
    (Order.toggle_pause, false),
    (Order.toggle_speed, false),
    (Order.storm, false),
    (Order.lean(0), true),
    (Order.breadth(0), true),
    (Order.point(vec2(283.0 / 390, 214.0 / 780), true), true),
    (Order.point(vec2(0.1, 0.1), true), true),
  )

  viewer.send(order)
  viewer.studio.step()
  expect viewer.studio.world.field.dust.motes[0] != hanging
  expect viewer.studio.is_paused == stays_paused and not viewer.studio.timeline.can_go_forward()
}

test "bringing a world back ends a press, however long it's still held" {
  var viewer = Viewer.on_a_phone(each(Tool.all))
  viewer.wait(1s)
  y: F32 = each(300, 620)
  viewer.point(pixel(195, y))
  viewer.send(each(Order.back, Order.start_over))
  (world, offset) = (viewer.studio.world, viewer.studio.pan.offset)
  viewer.point(pixel(250, y))
  viewer.wait(1s)
  viewer.point(pixel(250, y), is_pressed: false)
  expect is_just_like(viewer.studio.world, world) and viewer.studio.pan.offset == offset

  viewer.point(pixel(250, 300))
  expect viewer.studio.brought_back is none
}

test "a press that changes nothing makes no second moment, and Back passes over the one in view" {
  set_time_limit(120s)
  var viewer = Viewer.on_a_phone(:dust)
  viewer.wait(1s)
  viewer.send(:toggle_pause)

  // The last few grains cling to the slopes for a minute or two.
  loop {
    before = viewer.studio.world.field
    viewer.wait(25s)
    if viewer.studio.world.field == before { break }
  }

  viewer.tool = :brush
  for _ in 0..3 {
    viewer.tap(pixel(100, 100))
    viewer.wait(1s)
  }

  expect go_all_the_way_back(edit viewer) == [(1, some(Occasion.opening), 82)]
}

test "Start over brings back the opening field where the picture is, and Back undoes it" {
  var viewer = Viewer.on_a_phone(:dust)
  viewer.send(:lean(-1))
  viewer.send(:slide(0.5))
  viewer.tool = :stone
  viewer.tap(pixel(195, 300))
  viewer.send(:storm)
  viewer.wait(3s)
  left = viewer.studio.world
  for _ in 0..2 { viewer.send(:start_over) }
  expect is_just_like(viewer.studio.world, World.new(1)) and viewer.studio.is_paused
  viewer.send(:back)
  expect is_just_like(viewer.studio.world, left) and viewer.studio.pan.offset == 115
}

// Obeys an order, and says whether it was work.
fn works(edit viewer: Viewer, next: Order) -> Bool {
  is_work = viewer.studio.is_work(next, viewer.camera)
  viewer.send(next)
  is_work
}

test "a press on the foreground is work once it slides, and a control is when it has something to do" {
  var viewer = Viewer.on_a_phone(:dust)
  expect not works(edit viewer, :back)
    and not works(edit viewer, :forward)
    and not works(edit viewer, :keep)
  expect not works(edit viewer, :point(vec2(0.5, 0.9), true))
    and works(edit viewer, :point(vec2(0.4, 0.9), true))
  expect not works(edit viewer, :point(vec2(0.3, 0.9), false)) and works(edit viewer, :slide(0.1))
  expect works(edit viewer, :storm) and not works(edit viewer, :storm)
  expect works(edit viewer, :toggle_pause) and works(edit viewer, :storm)

  // Back ends the press, which then does nothing as it moves.
  expect works(edit viewer, :point(vec2(0.5, 0.3), true))
    and works(edit viewer, :point(vec2(0.4, 0.3), true))
  expect works(edit viewer, :back) and not works(edit viewer, :point(vec2(0.3, 0.3), true))
  expect works(edit viewer, :forward) and works(edit viewer, :open(saved.write(World.new(1), 0)))
}

const blade_tip = vec2(355, 68)

test "a tap of Melt turns the tip of a blade to water, and changes nothing else" {
  var viewer = Viewer.starting_over(:melt)
  before = viewer.studio.world.field
  emptied = viewer.press_for_a_step(blade_tip)
  after = viewer.studio.world.field
  taken = emptied.sum(cell => before.snow.cells[cell])
  expect emptied.size == 19 and (F64(taken) / F64(snow.full)).to_fixed(1) == "16.8"
  expect (after.snow.water, after.snow.vapor) == (before.snow.water + taken, before.snow.vapor)
  expect (after.dust.pouch, after.stones.in_pile()) == (36_477, 14)
  expect viewer.studio.is_paused and viewer.studio.brought_back is none
}

test "Back undoes a tap of Melt that was too quick for any time to pass, and Forward redoes it" {
  var viewer = Viewer.starting_over(:melt)
  whole = viewer.studio.world
  for is_pressed in [true, false] { viewer.point(blade_tip, is_pressed: is_pressed) }
  tipless = viewer.studio.world
  (before, after) = (whole.field.snow, tipless.field.snow)
  expect before.cells.count(amount => amount > 0) - after.cells.count(amount => amount > 0) == 19
  expect tipless.field == Field { ..whole.field, snow: after } and after.vapor == before.vapor
  expect (tipless.steps, tipless.path, tipless.storm) == (whole.steps, whole.path, whole.storm)

  viewer.send(:back)
  expect is_just_like(viewer.studio.world, whole)
  viewer.send(:forward)
  expect is_just_like(viewer.studio.world, tipless)
}

test "a drag of Melt takes one blade and leaves its neighbors, and Back undoes each press" {
  var viewer = Viewer.starting_over(:melt)
  viewer.press_for_a_step(blade_tip)
  tipless = viewer.studio.world
  emptied = viewer.drag(vec2(354, 60), vec2(354, 96))
  expect emptied.size == 204 and emptied.all(cell => 349 <= column_of(cell) <= 358)
  expect viewer.studio.world.field.snow.water
    == tipless.field.snow.water + emptied.sum(cell => tipless.field.snow.cells[cell])

  viewer.send(:back)
  expect viewer.studio.brought_back == :melting and is_just_like(viewer.studio.world, tipless)
  viewer.send(:back)
  expect is_just_like(viewer.studio.world, World.new(1))

  // Melting again goes on from there.
  expect viewer.press_for_a_step(blade_tip).size == 19
    and not viewer.studio.timeline.can_go_forward()
}

test "dust that was frozen in falls to the floor of a melted hole, where the brush can get it" {
  var viewer = Viewer.starting_over(:melt)
  before = viewer.studio.world.field
  hole = viewer.drag(vec2(316, 100), vec2(316, 130))
  expect hole.size == 247 and grains_in(before, hole) == 24
  expect hole.filter(cell => row_of(cell) == 125).map(cell => column_of(cell))
    == List.filled_by(10, k => 311 + k)

  viewer.wait(10s)
  after = viewer.studio.world.field
  expect grains_in(after, hole.filter(cell => row_of(cell) > 130)) == 24
  expect after.dust.pouch == 36_477
  viewer.tool = :brush
  viewer.press_for_a_step(vec2(316, 130))
  expect viewer.studio.world.field.dust.pouch == 36_501
}

fn first_stone(viewer: Viewer) -> Vec2 { pose_of(viewer.studio.world.field, 0).center }

test "Melt passes through a stone, which comes down whole, but a press that begins on it drags it" {
  var viewer = Viewer.starting_over(:melt)
  (was_at, shape) = (first_stone(viewer), viewer.studio.world.field.stones.all[0].shape)
  emptied = viewer.drag(vec2(215, 57), vec2(270, 57))
  expect emptied.size == 92 and emptied.all(cell => 58 <= row_of(cell) <= 61)
  viewer.wait(5s)
  settled = viewer.studio.world.field
  expect (first_stone(viewer) - was_at - vec2(0, 4)).length() < 1
  expect settled.stones.all[0].shape == shape and settled.stones.in_pile() == 14

  from = first_stone(viewer)
  viewer.drag(from, from + vec2(0, 30))
  expect (first_stone(viewer) - from - vec2(0, 30)).length() < 0.01
  expect viewer.studio.world.field.snow == settled.snow
}

test "Melt works across the join, and what it leaves is saved cell for cell" {
  var viewer = Viewer.starting_over(:melt)
  viewer.send(:slide(320.0 / 512))
  emptied = viewer.drag(vec2(320, 60), vec2(320, 130))
  expect emptied.size == 360
  expect emptied.filter(cell => row_of(cell) == 125).map(cell => column_of(cell))
    == [0, 1, 2, 3, 4, 635, 636, 637, 638, 639]
  expect emptied.all(cell => not 5 <= column_of(cell) < 635)

  left = viewer.studio.world
  viewer.send(:start_over)
  viewer.send(:open(saved.write(left, 320)))
  expect viewer.studio.brought_back == :kept and viewer.studio.world.is_same_as(left)
}

test "while Melt rests on a blade unpressed, the field is carved just as if it were left alone" {
  set_time_limit(240s)
  var viewer = Viewer.starting_over(:melt), alone = World.new(1), at_dawn = List<Int>()
  viewer.point(vec2(354, 80), is_pressed: false)
  viewer.send(:toggle_pause)
  while alone.day() < 6 {
    viewer.studio.step()
    alone.step(1)
    if alone.steps % world.steps_per_day == 0 { at_dawn.push(Readout.of(viewer.studio.world).snow) }
  }

  expect at_dawn == [74, 67, 59, 53, 45] and is_just_like(viewer.studio.world, alone)
  viewer.point(vec2(320, 10))
  expect viewer.studio.world.hand.grip is :melting
    and viewer.studio.world.field.snow == alone.field.snow
}

test "a press of Melt on the sun's ring moves the sun, and melts nothing wherever it goes" {
  var viewer = Viewer.starting_over(:melt)
  before = viewer.studio.world
  viewer.drag(framing.origin + before.path.noon(), blade_tip)
  expect viewer.studio.world.path != before.path
    and viewer.studio.world.field.snow == before.field.snow
}

test "Melt takes a storm's fresh snow for as long as it's held, and Back undoes all of that" {
  set_time_limit(120s)
  var viewer = Viewer.starting_over(:melt)
  viewer.send(:storm)
  viewer.take_steps(10)
  before = viewer.studio.world

  // This is the open air over a pit, which the storm fills.
  under_pointer = cell_at(316, 90)
  viewer.point(vec2(316, 90))
  while viewer.studio.world.is_snowing() {
    viewer.studio.step()
    expect not viewer.studio.world.field.snow.has(under_pointer)
  }

  expect viewer.studio.world.field.snow.has(cell_at(306, 90))
  viewer.send(:back)
  expect viewer.studio.brought_back == :melting and is_just_like(viewer.studio.world, before)
}

test "when Melt is held through a dawn, Back stops there, and then undoes the whole press" {
  set_time_limit(120s)
  var viewer = Viewer.starting_over(:melt)
  viewer.send(:toggle_speed)
  viewer.take_steps(290)
  before = viewer.studio.world
  expect not viewer.drag(vec2(354, 70), vec2(354, 110)).is_empty()
  viewer.send(:back)
  expect viewer.studio.brought_back == :dawn
  viewer.send(:back)
  expect viewer.studio.brought_back == :melting and is_just_like(viewer.studio.world, before)
}

fn counts(viewer: Viewer) -> (Int, Int, Int) {
  readout = Readout.of(viewer.studio.world)
  (readout.snow, readout.water, readout.vapor)
}

test "the counts are right at the opening and at each other dawn, and so is the shelf's" {
  set_time_limit(240s)
  var viewer = Viewer.starting_over(:melt)
  var seen: List<(Int, Int, Int)> = [counts(viewer)]
  viewer.send(:toggle_pause)
  for day in [2, 4, 6] {
    while viewer.studio.world.day() < day { viewer.studio.step() }
    seen.push(counts(viewer))
  }

  expect seen == [(82, 14, 4), (74, 19, 7), (59, 29, 12), (45, 38, 17)]
  viewer.wait(1s)
  viewer.send(:back)
  kept = saved.read(saved.write(viewer.studio.world, 0)) else panic("It's called damaged.")
  tile = Thumbnail.of(kept.world)
  expect (tile.day, tile.share_of_snow) == (6, 45)
}

test "a field that's melted bare has no snow in its count" {
  set_time_limit(120s)
  var viewer = Viewer.starting_over(:melt)

  // The press begins in the open sky, and then sweeps each row in turn.
  for row in 30..grid.rows {
    viewer.point(middle_of(320, row))
    for _ in 0..columns / 8 { viewer.send(:slide(8.0 / 512)) }
  }

  expect viewer.studio.world.field.snow.cells.sum() == 0 and counts(viewer) == (0, 96, 4)
}

// A sealed cave that has room for about 28,500 grains, which is less than the pouch holds.
fn with_a_cave() -> Viewer {
  var viewer = Viewer.starting_over(:melt)
  for column in [320, 314, 326, 308, 332, 302, 338, 296, 344] {
    viewer.drag(middle_of(column, 135), middle_of(column, 170))
  }

  viewer
}

fn in_the_air(viewer: Viewer) -> Int { viewer.studio.world.field.dust.motes.size }

// Returns how many steps that took. Each grain in the air costs time in every step, so there may be
// no more of them than are poured in a second, which is long enough to fall through the cave.
fn pour_it_all(edit viewer: Viewer, from: Int, to: Int) -> ignorable Int {
  viewer.tool = :dust
  var steps = 0
  while viewer.studio.world.field.dust.pouch > 0 {
    viewer.point(middle_of(320, min(from + steps, to)))
    viewer.studio.step()
    steps += 1
    expect in_the_air(viewer) <= 420
  }

  viewer.send(:leave)
  steps
}

// The grains that lie in a hollow, and those that would still fit there.
fn dust_and_room(viewer: Viewer, within: Cell) -> (Int, Int) {
  field = viewer.studio.world.field
  open = open_cells(field, hollow_at(field, within))
  (grains_in(field, open), open.sum(cell => field.dust.room_in(cell)))
}

const in_the_cave = cell_at(320, 170)
const in_the_sky = cell_at(320, 0)

test "dust that's held in a cave fills it, and the rest comes out on top of the snow" {
  set_time_limit(240s)
  var viewer = with_a_cave()
  snow_before = viewer.studio.world.field.snow
  (room, on_top) = (dust_and_room(viewer, in_the_cave).1, dust_and_room(viewer, in_the_sky).0)
  expect 28_000 < room < 29_000
  expect pour_it_all(edit viewer, 170, 170).ceil_div(60) == 87

  viewer.wait(5s)
  expect in_the_air(viewer) == 0 and dust_and_room(viewer, in_the_cave).1 == 0
  expect dust_and_room(viewer, in_the_sky).0 == on_top + 36_477 - room
  expect viewer.studio.world.field.snow == snow_before
}

// Sets down a stone in the cave, and then pours the whole pouch on it and into it.
fn with_a_buried_stone() -> Viewer {
  var viewer = with_a_cave()
  viewer.tool = :stone
  viewer.press_for_a_step(middle_of(320, 165))
  pour_it_all(edit viewer, 145, 168)
  viewer.wait(5s)
  viewer
}

test "dust that's poured into a stone in a cave all lands, and the stone can be lifted out" {
  set_time_limit(240s)
  var viewer = with_a_buried_stone()
  expect in_the_air(viewer) == 0 and dust_and_room(viewer, in_the_cave).1 == 0
  expect hidden_grains(viewer.studio.world.field) == 0

  viewer.drag(middle_of(320, 168), middle_of(320, 20))
  expect in_the_air(viewer) == 0
  viewer.wait(5s)
  expect in_the_air(viewer) == 0
  expect viewer.studio.world.field.stones.all[2].pose is some(pose) and pose.center.y < 120
}

test "a world that was saved with 15,000 grains stuck in the air of a cave opens, and they land" {
  set_time_limit(120s)
  world = with_a_cave().studio.world
  var field = copy world.field

  // The cave is full, but for the place that a stone has been lifted from.
  field.stones.put(2, Pose { center: middle_of(320, 168) })
  for cell in hollow_at(field, in_the_cave) {
    if not field.is_solid(cell) { field.dust.place(cell, dust.capacity) }
  }

  field.stones.put(2, none)
  while field.dust.pouch > 0 {
    field.dust.throw(Mote { at: middle_of(320, 174), velocity: Vec2.zero() })
  }

  var viewer = Viewer.starting_over(:melt)
  viewer.send(
    :open(saved.write(World.restore(field, world.path, world.steps, none, world.dice), 0))
  )
  expect in_the_air(viewer) > 13_000
  viewer.send(:toggle_pause)
  viewer.take_steps(1)
  expect in_the_air(viewer) == 0 and dust_and_room(viewer, in_the_cave).1 == 0

  // What the cave couldn't take comes out as a heap over it.
  nearby = box(280, 360)
  expect grains_in(viewer.studio.world.field, nearby)
    == grains_in(field, nearby) + field.dust.motes.size
}

test "grains that lie where a stone is let go in a full cave wait, while poured ones come out" {
  set_time_limit(120s)
  world = with_a_cave().studio.world
  var field = copy world.field
  cave = hollow_at(field, in_the_cave)
  for cell in cave { field.dust.place(cell, dust.capacity) }

  var viewer = Viewer.starting_over(:melt)
  viewer.send(
    :open(saved.write(World.restore(field, world.path, world.steps, none, world.dice), 0))
  )
  viewer.tool = :stone
  viewer.press_for_a_step(middle_of(320, 165))
  viewer.wait(1s)
  on_top = dust_and_room(viewer, in_the_sky).0
  viewer.tool = :dust
  viewer.drag(middle_of(320, 145), middle_of(320, 168))
  viewer.wait(1s)

  after = viewer.studio.world.field
  expect hidden_grains(after) > 3000 and cave.all(cell => after.dust.cells[cell] == dust.capacity)
  expect dust_and_room(viewer, in_the_sky).0 == on_top + 25 * 7
}
