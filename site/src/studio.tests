import random
import shading { vec2 }
import ./dust { Mote }
import ./field { Field }
import ./framing
import ./grid { Cell, cell_at, cell_count, column_of, columns, row_of }
import ./helpers/fields { box, grains_in, hidden_grains, hollow_at, open_cells, pose_of }
import ./readout { Readout }
import ./slab { Pose }
import ./snow
import ./sun
import ./thumbnail { Thumbnail }

test "a stone that's dragged past the window's edge is let go where it can still be seen" {
  camera = framing.camera(1.2)
  var studio = Studio(World.new(1))
  from = pose_of(studio.world.field, 0).center
  studio.obey(:point(framing.uv_of(camera, from), true), :dust, camera)
  for is_pressed in [true, false] {
    studio.obey(:point(vec2(1.2, 0.3), is_pressed), :dust, camera)
  }

  to = pose_of(studio.world.field, 0).center
  expect 0.99 < framing.uv_of(camera, to).x < 1.01
}

test "the hand is at the place in the window that's nearest to the pointer" {
  var studio = Studio(World.new(1)), rng = random.new(1)
  for _ in 0..3000 {
    // The pointer's place is in hundredths of the window.
    (x, y) = (rng.between(-500, 600), rng.between(-500, 600))
    camera = framing.camera(F32(rng.between(20, 600)) / 100)
    studio.obey(:point(vec2(F32(x), F32(y)) / 100, rng.below(2) == 0), :dust, camera)
    seen =
      framing.uv_of(camera, studio.world.hand.at else panic("The hand is off the picture.")) * 100
    expect (seen - vec2(F32(x.clamp(0, 100)), F32(y.clamp(0, 100)))).length() < 0.01
  }
}

// A world as it's shown on an upright phone, where a pixel is 230 / 390 of a cell. The bedrock's
// line is 596.9 pixels down.
data Phone { studio: Studio, held: Tool }

fn Phone.new(held: Tool = :dust) -> Phone { Phone { studio: Studio(World.new(1)), held } }

fn Phone.send(edit self, next: Order) { @studio.obey(next, @held, framing.camera(0.5)) }

fn Phone.touch(edit self, x: F32, y: F32, is_pressed: Bool = true) {
  @send(:point(vec2(x / 390, y / 780), is_pressed))
}

fn Phone.drag(edit self, from: Vec2, to: Vec2) {
  @touch(from.x, from.y)
  @touch(to.x, to.y)
  @touch(to.x, to.y, is_pressed: false)
}

// How far a stone's center is from a column, going the shorter way.
fn Phone.miss(self, id: Int, column: F32) -> F32 {
  pose = pose_of(@studio.world.field, id)
  pose.to_local(vec2(column, pose.center.y)).length()
}

test "a press below the bedrock's line slides the field wherever it goes, and works no tool" {
  var phone = Phone(held: each(Tool.all))
  before = phone.studio.world
  phone.drag(vec2(200, 598), vec2(-68, 360))
  expect (phone.studio.pan.offset - 158).abs() < 0.1
  expect phone.studio.world.field == before.field and phone.studio.world.path == before.path

  // The stone at column 478 is now in the middle.
  phone.held = :brush
  phone.touch(195, 360)
  expect phone.studio.world.field.stones.all[1].pose is none
    and phone.studio.world.field.stones.in_pile() == 15
}

test "a press above the bedrock's line stays with its tool, even in the foreground" {
  var phone = Phone(held: :stone)
  phone.drag(vec2(195, 596), vec2(390, 700))
  expect phone.studio.pan.offset == 0 and phone.miss(2, 435) < 0.01
}

test "after 200 laps either way, a stone is still set down under the pointer" {
  var phone = Phone(held: :stone)
  way = each(-1, 1)
  for _ in 0..200 * 16 { phone.send(:slide(F32(way * 40) / 230)) }
  phone.touch(195, 300)
  expect phone.miss(2, 320) < 0.05
}

test "a stone in the hand stays under the pointer while the field slides" {
  var phone = Phone(held: :stone)
  phone.touch(195, 300)
  for k in 1..=40 {
    phone.send(:slide(-0.1))
    expect phone.miss(2, F32(320 - 23 * k)) < 0.01
  }
}

test "dust is poured under the pointer, and the ring is held where it shows, however far it's slid" {
  var phone = Phone()
  phone.send(:slide(2))
  phone.drag(vec2(195, 300), vec2(195, 300))
  motes = phone.studio.world.field.dust.motes
  expect motes.size == 7 and motes.all(mote => (mote.at.x - F32(columns) - 140).abs() < 3)

  phone.touch(283, 214)
  path = phone.studio.world.path
  expect phone.studio.world.hand.grip is :noon and (path.lean - sun.usual_path.lean).abs() < 0.01
  phone.send(:slide(0.37))
  expect phone.studio.world.path == path
}

test "a world that's slid to and fro goes just as one that's left alone, in sun and in storm" {
  set_time_limit(120s)
  var phone = Phone(), alone = World.new(1), rng = random.new(1)
  for k in 0..600 {
    phone.held = Tool.all[k % Tool.all.size]
    phone.touch(F32(rng.below(390)), F32(rng.between(600, 780)), is_pressed: rng.below(8) > 0)
    phone.send(:slide(F32(rng.between(-100, 100)) / 100))
    if k == 300 {
      phone.send(:storm)
      alone.call_storm()
    }

    phone.studio.step()
    alone.step(1)
  }

  expect phone.studio.pan.offset != 0
  expect phone.studio.world.field == alone.field and phone.studio.world.sun() == alone.sun()
}

fn Phone.run(edit self, seconds: Int) {
  for _ in 0..seconds * 60 { @studio.step() }
}

fn Phone.tap(edit self, tool: Tool, x: F32, y: F32) {
  @held = tool
  @drag(vec2(x, y), vec2(x, y))
}

fn Phone.can_go_back(self) -> Bool { @studio.timeline.can_go_back(@studio.world) }

// The day, the name and the share of snow of each moment, going back as far as there are any.
fn Phone.go_all_the_way_back(edit self) -> List<(Int, Occasion?, Int)> {
  var seen = List<(Int, Occasion?, Int)>()
  while @can_go_back() {
    @send(:back)
    seen.push((@studio.world.day(), @studio.brought_back, Readout.of(@studio.world).snow))
  }

  seen
}

// Compares every part of two worlds, even the dice, once the hand has left them.
fn is_just_like(world: World, other: World) -> Bool { world.let_go() == other.let_go() }

test "Back undoes a stone and then a pour, Forward redoes both, and fifty presses are remembered" {
  set_time_limit(120s)
  var phone = Phone()
  phone.send(:toggle_pause)
  phone.touch(195, 300)
  phone.run(10)
  phone.touch(195, 300, is_pressed: false)
  poured = phone.studio.world
  phone.tap(:stone, 300, 300)
  phone.run(1)
  left = phone.studio.world
  expect left.field.stones.in_pile() == 13 and left.field.dust.pouch == 32_270

  phone.send(:back)
  expect phone.studio.world.field.stones.in_pile() == 14
    and is_just_like(phone.studio.world, poured)
  phone.send(:back)
  expect phone.studio.world.field.dust.pouch == 36_477 and not phone.can_go_back()
  for _ in 0..2 { phone.send(:forward) }
  expect is_just_like(phone.studio.world, left) and not phone.studio.timeline.can_go_forward()

  for _ in 0..60 { phone.tap(:dust, 195, 300) }
  expect phone.go_all_the_way_back().size == 50
  expect phone.studio.world.field.dust.pouch == 32_270 - 10 * 7
}

// The opening field, left alone until the middle of day 5.
fn watched() -> Phone {
  var phone = Phone()
  phone.run(104)
  phone
}

test "each dawn is remembered, and then the opening" {
  set_time_limit(240s)
  var phone = watched()
  expect phone.go_all_the_way_back() == [
    (5, some(Occasion.dawn), 53),
    (4, :dawn, 59),
    (3, :dawn, 67),
    (2, :dawn, 74),
    (1, :opening, 82),
  ]
}

test "each dawn is there once, however the days are hurried" {
  set_time_limit(240s)
  var phone = Phone(), rng = random.new(each(0..3))
  while phone.studio.world.day() < 5 {
    if rng.below(7) == 0 { phone.send(:toggle_speed) }
    phone.studio.step()
  }

  phone.run(1)
  expect phone.go_all_the_way_back().map(seen => (seen.0, seen.1))
    == [(5, some(Occasion.dawn)), (4, :dawn), (3, :dawn), (2, :dawn), (1, :opening)]
}

test "sliding keeps the later moments, but a stone drops them, and its dawn isn't listed twice" {
  set_time_limit(240s)
  var phone = watched()
  for _ in 0..3 { phone.send(:back) }
  dawn = phone.studio.world
  phone.held = :stone
  phone.drag(vec2(300, 620), vec2(100, 620))
  phone.send(:slide(0.1))
  offset = phone.studio.pan.offset
  phone.send(:forward)
  expect phone.studio.world.day() == 4
  phone.send(:back)

  phone.tap(:stone, 195, 300)
  phone.run(1)
  expect phone.studio.world.field.stones.in_pile() == 13 and phone.studio.is_paused
  expect not phone.studio.timeline.can_go_forward()
  phone.send(:back)
  expect phone.studio.brought_back == :dawn and is_just_like(phone.studio.world, dawn)
  phone.send(:back)
  expect phone.studio.brought_back == :dawn and phone.studio.world.day() == 2
  expect phone.studio.pan.offset == offset
}

fn Phone.sit_out_a_storm(edit self) {
  while not @studio.world.is_snowing() { @studio.step() }
  while @studio.world.is_snowing() { @studio.step() }
}

test "the moment before a storm that comes by itself holds still, and then the storm comes again" {
  set_time_limit(240s)
  var phone = Phone()
  phone.send(:toggle_speed)
  phone.sit_out_a_storm()
  after = phone.studio.world
  while phone.studio.brought_back != :storm { phone.send(:back) }
  before = phone.studio.world
  expect before.day() == 12 and before.overcast() == 0 and not before.is_snowing()
  expect Readout.of(before).snow == 13
  phone.run(60)
  expect phone.studio.world == before

  kept = saved.write(before, 7)
  phone.send(:toggle_pause)
  phone.sit_out_a_storm()
  expect is_just_like(phone.studio.world, after)
  phone.send(:open(kept))
  expect phone.studio.world.is_same_as(before) and phone.studio.pan.offset == 7
  expect phone.go_all_the_way_back().count(seen => seen.1 == :storm) == 1
}

test "each way of going on lets the dust fall and drops the later moments" {
  var phone = Phone()
  phone.tap(:dust, 195, 300)
  phone.tap(:dust, 195, 300)
  phone.send(:back)
  hanging = phone.studio.world.field.dust.motes[0]
  phone.run(1)
  expect phone.studio.world.field.dust.motes[0] == hanging
    and phone.studio.timeline.can_go_forward()

  // The first press is on the sun's ring, and the second is in the open sky.
  (order, stays_paused) = each(
    (Order.toggle_pause, false),
    (Order.toggle_speed, false),
    (Order.storm, false),
    (Order.lean(0), true),
    (Order.breadth(0), true),
    (Order.point(vec2(283.0 / 390, 214.0 / 780), true), true),
    (Order.point(vec2(0.1, 0.1), true), true),
  )

  phone.send(order)
  phone.studio.step()
  expect phone.studio.world.field.dust.motes[0] != hanging
  expect phone.studio.is_paused == stays_paused and not phone.studio.timeline.can_go_forward()
}

test "bringing a world back ends a press, however long it's still held" {
  var phone = Phone(held: each(Tool.all))
  phone.run(1)
  y: F32 = each(300, 620)
  phone.touch(195, y)
  phone.send(each(Order.back, Order.start_over))
  (world, offset) = (phone.studio.world, phone.studio.pan.offset)
  phone.touch(250, y)
  phone.run(1)
  phone.touch(250, y, is_pressed: false)
  expect is_just_like(phone.studio.world, world) and phone.studio.pan.offset == offset

  phone.touch(250, 300)
  expect phone.studio.brought_back is none
}

test "a press that changes nothing makes no second moment, and Back passes over the one in view" {
  set_time_limit(120s)
  var phone = Phone()
  phone.run(1)
  phone.send(:toggle_pause)

  // The last few grains cling to the slopes for a minute or two.
  loop {
    before = phone.studio.world.field
    phone.run(25)
    if phone.studio.world.field == before { break }
  }

  for _ in 0..3 {
    phone.tap(:brush, 100, 100)
    phone.run(1)
  }

  expect phone.go_all_the_way_back() == [(1, some(Occasion.opening), 82)]
}

test "Start over brings back the opening field where the picture is, and Back undoes it" {
  var phone = Phone()
  phone.send(:lean(-1))
  phone.send(:slide(0.5))
  phone.tap(:stone, 195, 300)
  phone.send(:storm)
  phone.run(3)
  left = phone.studio.world
  for _ in 0..2 { phone.send(:start_over) }
  expect is_just_like(phone.studio.world, World.new(1)) and phone.studio.is_paused
  phone.send(:back)
  expect is_just_like(phone.studio.world, left) and phone.studio.pan.offset == 115
}

// Obeys an order, and says whether it was work.
fn Phone.works(edit self, next: Order) -> Bool {
  is_work = @studio.is_work(next, framing.camera(0.5))
  @send(next)
  is_work
}

test "a press on the foreground is work once it slides, and a control is when it has something to do" {
  var phone = Phone()
  expect not phone.works(:back) and not phone.works(:forward) and not phone.works(:keep)
  expect not phone.works(:point(vec2(0.5, 0.9), true)) and phone.works(:point(vec2(0.4, 0.9), true))
  expect not phone.works(:point(vec2(0.3, 0.9), false)) and phone.works(:slide(0.1))
  expect phone.works(:storm) and not phone.works(:storm)
  expect phone.works(:toggle_pause) and phone.works(:storm)

  // Back ends the press, which then does nothing as it moves.
  expect phone.works(:point(vec2(0.5, 0.3), true)) and phone.works(:point(vec2(0.4, 0.3), true))
  expect phone.works(:back) and not phone.works(:point(vec2(0.3, 0.3), true))
  expect phone.works(:forward) and phone.works(:open(saved.write(World.new(1), 0)))
}

// A studio that has just started over, with Melt chosen. Its window has 512 cells each way, so that
// a place on the field isn't rounded on its way to the hand.
data Bench { studio: Studio, held: Tool = :melt }

const whole_cells = Camera2d { top_left: vec2(64, -256), size: vec2(512, 512) }

fn Bench.new() -> Bench {
  var bench = Bench { studio: Studio(World.new(1)) }
  bench.send(:start_over)
  bench
}

fn Bench.send(edit self, next: Order) { @studio.obey(next, @held, whole_cells) }

fn Bench.point(edit self, at: Vec2, is_pressed: Bool = true) {
  @send(:point(framing.uv_of(whole_cells, at), is_pressed))
}

fn Bench.run(edit self, steps: Int) {
  for _ in 0..steps { @studio.step() }
}

// Moves one cell in each step, and returns the cells that were emptied meanwhile.
fn Bench.drag(edit self, from: Vec2, to: Vec2) -> ignorable List<Cell> {
  before = @studio.world.field.snow
  for k in 0..=grid.whole((to - from).length().round()) {
    @point(from + (to - from).normalize_or_zero() * F32(k))
    @studio.step()
  }

  @point(to, is_pressed: false)
  List
    .filled_by(cell_count, cell => Cell(cell))
    .filter(cell => before.has(cell) and not @studio.world.field.snow.has(cell))
}

fn Bench.tap(edit self, at: Vec2) -> ignorable List<Cell> { @drag(at, at) }

const blade_tip = vec2(355, 68)

test "a tap of Melt turns the tip of a blade to water, and changes nothing else" {
  var bench = Bench()
  before = bench.studio.world.field
  emptied = bench.tap(blade_tip)
  after = bench.studio.world.field
  taken = emptied.sum(cell => before.snow.cells[cell])
  expect emptied.size == 19 and (F64(taken) / F64(snow.full)).to_fixed(1) == "16.8"
  expect (after.snow.water, after.snow.vapor) == (before.snow.water + taken, before.snow.vapor)
  expect (after.dust.pouch, after.stones.in_pile()) == (36_477, 14)
  expect bench.studio.is_paused and bench.studio.brought_back is none
}

test "Back undoes a tap of Melt that was too quick for any time to pass, and Forward redoes it" {
  var bench = Bench()
  whole = bench.studio.world
  for is_pressed in [true, false] { bench.point(blade_tip, is_pressed: is_pressed) }
  tipless = bench.studio.world
  (before, after) = (whole.field.snow, tipless.field.snow)
  expect before.cells.count(amount => amount > 0) - after.cells.count(amount => amount > 0) == 19
  expect tipless.field == Field { ..whole.field, snow: after } and after.vapor == before.vapor
  expect (tipless.steps, tipless.path, tipless.storm) == (whole.steps, whole.path, whole.storm)

  bench.send(:back)
  expect is_just_like(bench.studio.world, whole)
  bench.send(:forward)
  expect is_just_like(bench.studio.world, tipless)
}

test "a drag of Melt takes one blade and leaves its neighbors, and Back undoes each press" {
  var bench = Bench()
  bench.tap(blade_tip)
  tipless = bench.studio.world
  emptied = bench.drag(vec2(354, 60), vec2(354, 96))
  expect emptied.size == 204 and emptied.all(cell => 349 <= column_of(cell) <= 358)
  expect bench.studio.world.field.snow.water
    == tipless.field.snow.water + emptied.sum(cell => tipless.field.snow.cells[cell])

  bench.send(:back)
  expect bench.studio.brought_back == :melting and is_just_like(bench.studio.world, tipless)
  bench.send(:back)
  expect is_just_like(bench.studio.world, World.new(1))

  // Melting again goes on from there.
  expect bench.tap(blade_tip).size == 19 and not bench.studio.timeline.can_go_forward()
}

test "dust that was frozen in falls to the floor of a melted hole, where the brush can get it" {
  var bench = Bench()
  before = bench.studio.world.field
  hole = bench.drag(vec2(316, 100), vec2(316, 130))
  expect hole.size == 247 and grains_in(before, hole) == 24
  expect hole.filter(cell => row_of(cell) == 125).map(cell => column_of(cell))
    == List.filled_by(10, k => 311 + k)

  bench.run(600)
  after = bench.studio.world.field
  expect grains_in(after, hole.filter(cell => row_of(cell) > 130)) == 24
  expect after.dust.pouch == 36_477
  bench.held = :brush
  bench.tap(vec2(316, 130))
  expect bench.studio.world.field.dust.pouch == 36_501
}

fn Bench.first_stone(self) -> Vec2 { pose_of(@studio.world.field, 0).center }

test "Melt passes through a stone, which comes down whole, but a press that begins on it drags it" {
  var bench = Bench()
  (was_at, shape) = (bench.first_stone(), bench.studio.world.field.stones.all[0].shape)
  emptied = bench.drag(vec2(215, 57), vec2(270, 57))
  expect emptied.size == 92 and emptied.all(cell => 58 <= row_of(cell) <= 61)
  bench.run(300)
  settled = bench.studio.world.field
  expect (bench.first_stone() - was_at - vec2(0, 4)).length() < 1
  expect settled.stones.all[0].shape == shape and settled.stones.in_pile() == 14

  from = bench.first_stone()
  bench.drag(from, from + vec2(0, 30))
  expect (bench.first_stone() - from - vec2(0, 30)).length() < 0.01
  expect bench.studio.world.field.snow == settled.snow
}

test "Melt works across the join, and what it leaves is saved cell for cell" {
  var bench = Bench()
  bench.send(:slide(320.0 / 512))
  emptied = bench.drag(vec2(320, 60), vec2(320, 130))
  expect emptied.size == 360
  expect emptied.filter(cell => row_of(cell) == 125).map(cell => column_of(cell))
    == [0, 1, 2, 3, 4, 635, 636, 637, 638, 639]
  expect emptied.all(cell => not 5 <= column_of(cell) < 635)

  left = bench.studio.world
  bench.send(:start_over)
  bench.send(:open(saved.write(left, 320)))
  expect bench.studio.brought_back == :kept and bench.studio.world.is_same_as(left)
}

test "while Melt rests on a blade unpressed, the field is carved just as if it were left alone" {
  set_time_limit(240s)
  var bench = Bench(), alone = World.new(1), at_dawn = List<Int>()
  bench.point(vec2(354, 80), is_pressed: false)
  bench.send(:toggle_pause)
  while alone.day() < 6 {
    bench.studio.step()
    alone.step(1)
    if alone.steps % world.steps_per_day == 0 { at_dawn.push(Readout.of(bench.studio.world).snow) }
  }

  expect at_dawn == [74, 67, 59, 53, 45] and is_just_like(bench.studio.world, alone)
  bench.point(vec2(320, 10))
  expect bench.studio.world.hand.grip is :melting
    and bench.studio.world.field.snow == alone.field.snow
}

test "a press of Melt on the sun's ring moves the sun, and melts nothing wherever it goes" {
  var bench = Bench()
  before = bench.studio.world
  bench.drag(framing.origin + before.path.noon(), blade_tip)
  expect bench.studio.world.path != before.path
    and bench.studio.world.field.snow == before.field.snow
}

test "Melt takes a storm's fresh snow for as long as it's held, and Back undoes all of that" {
  set_time_limit(120s)
  var bench = Bench()
  bench.send(:storm)
  bench.run(10)
  before = bench.studio.world

  // This is the open air over a pit, which the storm fills.
  under_pointer = cell_at(316, 90)
  bench.point(vec2(316, 90))
  while bench.studio.world.is_snowing() {
    bench.studio.step()
    expect not bench.studio.world.field.snow.has(under_pointer)
  }

  expect bench.studio.world.field.snow.has(cell_at(306, 90))
  bench.send(:back)
  expect bench.studio.brought_back == :melting and is_just_like(bench.studio.world, before)
}

test "when Melt is held through a dawn, Back stops there, and then undoes the whole press" {
  set_time_limit(120s)
  var bench = Bench()
  bench.send(:toggle_speed)
  bench.run(290)
  before = bench.studio.world
  expect not bench.drag(vec2(354, 70), vec2(354, 110)).is_empty()
  bench.send(:back)
  expect bench.studio.brought_back == :dawn
  bench.send(:back)
  expect bench.studio.brought_back == :melting and is_just_like(bench.studio.world, before)
}

fn Bench.counts(self) -> (Int, Int, Int) {
  readout = Readout.of(@studio.world)
  (readout.snow, readout.water, readout.vapor)
}

test "the counts are right at the opening and at each other dawn, and so is the shelf's" {
  set_time_limit(240s)
  var bench = Bench()
  var seen: List<(Int, Int, Int)> = [bench.counts()]
  bench.send(:toggle_pause)
  for day in [2, 4, 6] {
    while bench.studio.world.day() < day { bench.studio.step() }
    seen.push(bench.counts())
  }

  expect seen == [(82, 14, 4), (74, 19, 7), (59, 29, 12), (45, 38, 17)]
  bench.run(60)
  bench.send(:back)
  kept = saved.read(saved.write(bench.studio.world, 0)) else panic("It's called damaged.")
  tile = Thumbnail.of(kept.world)
  expect (tile.day, tile.share_of_snow) == (6, 45)
}

test "a field that's melted bare has no snow in its count" {
  set_time_limit(120s)
  var bench = Bench()

  // The press begins in the open sky, and then sweeps each row in turn.
  for row in 30..grid.rows {
    bench.point(middle_of(320, row))
    for _ in 0..columns / 8 { bench.send(:slide(8.0 / 512)) }
  }

  expect bench.studio.world.field.snow.cells.sum() == 0 and bench.counts() == (0, 96, 4)
}

fn middle_of(column: Int, row: Int) -> Vec2 { vec2(F32(column), F32(row)) + 0.5 }

// A sealed cave that has room for about 28,500 grains, which is less than the pouch holds.
fn Bench.with_a_cave() -> Bench {
  var bench = Bench()
  for column in [320, 314, 326, 308, 332, 302, 338, 296, 344] {
    bench.drag(middle_of(column, 135), middle_of(column, 170))
  }

  bench
}

fn Bench.in_the_air(self) -> Int { @studio.world.field.dust.motes.size }

// Returns how many steps that took. Each grain in the air costs time in every step, so there may be
// no more of them than are poured in a second, which is long enough to fall through the cave.
fn Bench.pour_it_all(edit self, from: Int, to: Int) -> ignorable Int {
  @held = :dust
  var steps = 0
  while @studio.world.field.dust.pouch > 0 {
    @point(middle_of(320, min(from + steps, to)))
    @studio.step()
    steps += 1
    expect @in_the_air() <= 420
  }

  @send(:leave)
  steps
}

// The grains that lie in a hollow, and those that would still fit there.
fn Bench.dust_and_room(self, within: Cell) -> (Int, Int) {
  field = @studio.world.field
  open = open_cells(field, hollow_at(field, within))
  (grains_in(field, open), open.sum(cell => field.dust.room_in(cell)))
}

const in_the_cave = cell_at(320, 170)
const in_the_sky = cell_at(320, 0)

test "dust that's held in a cave fills it, and the rest comes out on top of the snow" {
  set_time_limit(240s)
  var bench = Bench.with_a_cave()
  snow_before = bench.studio.world.field.snow
  (room, on_top) = (bench.dust_and_room(in_the_cave).1, bench.dust_and_room(in_the_sky).0)
  expect 28_000 < room < 29_000
  expect bench.pour_it_all(170, 170).ceil_div(60) == 87

  bench.run(300)
  expect bench.in_the_air() == 0 and bench.dust_and_room(in_the_cave).1 == 0
  expect bench.dust_and_room(in_the_sky).0 == on_top + 36_477 - room
  expect bench.studio.world.field.snow == snow_before
}

// Sets down a stone in the cave, and then pours the whole pouch on it and into it.
fn Bench.with_a_buried_stone() -> Bench {
  var bench = Bench.with_a_cave()
  bench.held = :stone
  bench.tap(middle_of(320, 165))
  bench.pour_it_all(145, 168)
  bench.run(300)
  bench
}

test "dust that's poured into a stone in a cave all lands, and the stone can be lifted out" {
  set_time_limit(240s)
  var bench = Bench.with_a_buried_stone()
  expect bench.in_the_air() == 0 and bench.dust_and_room(in_the_cave).1 == 0
  expect hidden_grains(bench.studio.world.field) == 0

  bench.drag(middle_of(320, 168), middle_of(320, 20))
  expect bench.in_the_air() == 0
  bench.run(300)
  expect bench.in_the_air() == 0
  expect bench.studio.world.field.stones.all[2].pose is some(pose) and pose.center.y < 120
}

test "a world that was saved with 15,000 grains stuck in the air of a cave opens, and they land" {
  set_time_limit(120s)
  world = Bench.with_a_cave().studio.world
  var field = copy world.field

  // The cave is full, but for the place that a stone has been lifted from.
  field.stones.put(2, Pose { center: middle_of(320, 168) })
  for cell in hollow_at(field, in_the_cave) {
    if not field.is_solid(cell) { field.dust.place(cell, dust.capacity) }
  }

  field.stones.put(2, none)
  while field.dust.pouch > 0 {
    field.dust.throw(Mote { at: middle_of(320, 174), velocity: Vec2.zero() })
  }

  var bench = Bench()
  bench.send(:open(saved.write(World.restore(field, world.path, world.steps, none, world.dice), 0)))
  expect bench.in_the_air() > 13_000
  bench.send(:toggle_pause)
  bench.run(1)
  expect bench.in_the_air() == 0 and bench.dust_and_room(in_the_cave).1 == 0

  // What the cave couldn't take comes out as a heap over it.
  nearby = box(280, 360)
  expect grains_in(bench.studio.world.field, nearby)
    == grains_in(field, nearby) + field.dust.motes.size
}

test "grains that lie where a stone is let go in a full cave wait, while poured ones come out" {
  set_time_limit(120s)
  world = Bench.with_a_cave().studio.world
  var field = copy world.field
  cave = hollow_at(field, in_the_cave)
  for cell in cave { field.dust.place(cell, dust.capacity) }

  var bench = Bench()
  bench.send(:open(saved.write(World.restore(field, world.path, world.steps, none, world.dice), 0)))
  bench.held = :stone
  bench.tap(middle_of(320, 165))
  bench.run(60)
  on_top = bench.dust_and_room(in_the_sky).0
  bench.held = :dust
  bench.drag(middle_of(320, 145), middle_of(320, 168))
  bench.run(60)

  after = bench.studio.world.field
  expect hidden_grains(after) > 3000 and cave.all(cell => after.dust.cells[cell] == dust.capacity)
  expect bench.dust_and_room(in_the_sky).0 == on_top + 25 * 7
}
