import random
import shading { Vec2, vec2 }
import ./dice { Dice }
import ./displacing
import ./dust { Mote }
import ./flying
import ./grid { Row, cell_at, rows }
import ./helpers/fields { add_block, box, grains_in, hidden_grains, hollow_at, open_cells }
import ./helpers/viewer { Viewer, middle_of }
import ./saved
import ./slab { Pose }
import ./sliding
import ./world { World }

// A block of snow across the join, with caves and crooked shafts in it. Stones lie anywhere in
// those, and some have dust in them.
fn warren(top: Row, edit rng: random.Rng) -> Field {
  var field = Field {}
  add_block(edit field, -60, 60, top)
  for _ in 0..rng.between(2, 12) {
    var column = rng.between(-15, 15)
    (roof, widest) = (top + rng.between(1, 20), rng.between(1, 8))
    for row in roof..min(roof + rng.between(5, 25), rows) {
      column += rng.between(-1, 1)
      for aside in -widest..=widest { field.snow.melt(cell_at(column + aside, row)) }
    }
  }

  for id in 0..rng.below(3) {
    center = vec2(F32(rng.between(-30, 30)), F32(top + rng.below(30)))
    field.stones.put(id, Pose { center, angle: F32(rng.below(7)) }.moved(Vec2.zero()))
    grains = rng.below(3)
    for cell in field.stones.all[id].footprint { field.dust.place(cell, grains) }
  }

  field
}

fn frozen_grains(field: Field) -> Int {
  var total = 0
  for cell, grains in field.dust.cells {
    if field.snow.has(cell) { total += grains }
  }

  total
}

test "wherever it's poured, dust lands at once, and leaves a hollow only when that's full" {
  set_time_limit(240s)
  seed = each(0..40)
  var rng = random.new(seed), dice = Dice(1)

  // Where the snow nearly reaches the top of the grid, there's soon no room straight above.
  top: Row = if seed % 4 == 0 { 1 } else { 155 }
  var field = warren(top, edit rng)
  frozen = frozen_grains(field)
  for _ in 0..6 {
    (column, row) = (rng.between(-15, 15), top + rng.between(5, 30))
    hollow = hollow_at(field, cell_at(column, row))
    (before, pouch) = (grains_in(field, hollow), field.dust.pouch)
    hidden = hidden_grains(field)
    for k in 0..300 {
      for _ in 0..if k < 25 { rng.choice([7, 7, 70, 700]) else 0 } else { 0 } {
        field.dust.throw(Mote { at: vec2(F32(column), F32(row)) + 0.5, velocity: Vec2.zero() })
      }

      // Only a grain that's in the open air may still be flying after a step.
      in_the_open = field.dust.motes.count(mote => room.admits_mote_at(field, mote.at, none))
      flying.step(edit field, none, edit dice)
      sliding.step(edit field, edit dice)
      displacing.step(edit field, none)
      expect field.dust.motes.size <= in_the_open
      if field.dust.motes.is_empty() and k >= 25 { break }
    }

    expect field.dust.motes.is_empty()
    expect hidden_grains(field) <= hidden and frozen_grains(field) == frozen
    gained = grains_in(field, hollow) - before
    expect gained == pouch - field.dust.pouch
      or gained >= 0 and not hollow.any(cell => room.admits_lying_grain(field, cell))
  }
}

test "a tap of dust deep in the snow comes out straight above, in one step" {
  var viewer = Viewer.starting_over(:dust)
  before = viewer.studio.world.field
  viewer.tap(middle_of(320, 150))
  viewer.take_steps(1)
  (after, on_top) = (viewer.studio.world.field, cell_at(320, 109))
  expect (before.dust.cells[on_top], after.dust.cells[on_top]) == (0, 7)
  expect in_the_air(viewer) == 0 and after.dust.pouch == before.dust.pouch - 7
  expect after.snow == before.snow and after.snow.has(cell_at(320, 110))
}

// A sealed cave that has room for about 28,500 grains, which is less than the pouch holds.
fn with_a_cave() -> Viewer {
  var viewer = Viewer.starting_over(:melt)
  for column in [320, 314, 326, 308, 332, 302, 338, 296, 344] {
    viewer.drag(middle_of(column, 135), middle_of(column, 170))
  }

  viewer
}

fn in_the_air(viewer: Viewer) -> Int { viewer.studio.world.field.dust.motes.size }

// Returns how many steps that took. Each grain in the air costs time in every step, so there may be
// no more of them than are poured in a second, which is long enough to fall through the cave.
fn pour_it_all(edit viewer: Viewer, from: Int, to: Int) -> ignorable Int {
  viewer.tool = :dust
  var steps = 0
  while viewer.studio.world.field.dust.pouch > 0 {
    viewer.point(middle_of(320, min(from + steps, to)))
    viewer.studio.step()
    steps += 1
    expect in_the_air(viewer) <= 420
  }

  viewer.send(:leave)
  steps
}

// The grains that lie in a hollow, and those that would still fit there.
fn dust_and_room(viewer: Viewer, within: Cell) -> (Int, Int) {
  field = viewer.studio.world.field
  open = open_cells(field, hollow_at(field, within))
  (grains_in(field, open), open.sum(cell => field.dust.room_in(cell)))
}

const in_the_cave = cell_at(320, 170)
const in_the_sky = cell_at(320, 0)

test "dust that's held in a cave fills it, and the rest comes out on top of the snow" {
  set_time_limit(240s)
  var viewer = with_a_cave()
  snow_before = viewer.studio.world.field.snow
  (room, on_top) = (dust_and_room(viewer, in_the_cave).1, dust_and_room(viewer, in_the_sky).0)
  expect 28_000 < room < 29_000
  expect pour_it_all(edit viewer, 170, 170).ceil_div(60) == 87

  viewer.wait(5s)
  expect in_the_air(viewer) == 0 and dust_and_room(viewer, in_the_cave).1 == 0
  expect dust_and_room(viewer, in_the_sky).0 == on_top + 36_477 - room
  expect viewer.studio.world.field.snow == snow_before
}

// Sets down a stone in the cave, and then pours the whole pouch on it and into it.
fn with_a_buried_stone() -> Viewer {
  var viewer = with_a_cave()
  viewer.tool = :stone
  viewer.press_for_a_step(middle_of(320, 165))
  pour_it_all(edit viewer, 145, 168)
  viewer.wait(5s)
  viewer
}

test "dust that's poured into a stone in a cave all lands, and the stone can be lifted out" {
  set_time_limit(240s)
  var viewer = with_a_buried_stone()
  expect in_the_air(viewer) == 0 and dust_and_room(viewer, in_the_cave).1 == 0
  expect hidden_grains(viewer.studio.world.field) == 0

  viewer.drag(middle_of(320, 168), middle_of(320, 20))
  expect in_the_air(viewer) == 0
  viewer.wait(5s)
  expect in_the_air(viewer) == 0
  expect viewer.studio.world.field.stones.all[2].pose is some(pose) and pose.center.y < 120
}

test "a world that was saved with 15,000 grains stuck in the air of a cave opens, and they land" {
  set_time_limit(120s)
  world = with_a_cave().studio.world
  var field = copy world.field

  // The cave is full, but for the place that a stone has been lifted from.
  field.stones.put(2, Pose { center: middle_of(320, 168) })
  for cell in hollow_at(field, in_the_cave) {
    if not field.is_solid(cell) { field.dust.place(cell, dust.capacity) }
  }

  field.stones.put(2, none)
  while field.dust.pouch > 0 {
    field.dust.throw(Mote { at: middle_of(320, 174), velocity: Vec2.zero() })
  }

  var viewer = Viewer.starting_over(:melt)
  viewer.send(
    :open(saved.write(World.restore(field, world.path, world.steps, none, world.dice), 0))
  )
  expect in_the_air(viewer) > 13_000
  viewer.send(:toggle_pause)
  viewer.take_steps(1)
  expect in_the_air(viewer) == 0 and dust_and_room(viewer, in_the_cave).1 == 0

  // What the cave couldn't take comes out as a heap over it.
  nearby = box(280, 360)
  expect grains_in(viewer.studio.world.field, nearby)
    == grains_in(field, nearby) + field.dust.motes.size
}

test "grains that lie where a stone is let go in a full cave wait, while poured ones come out" {
  set_time_limit(120s)
  world = with_a_cave().studio.world
  var field = copy world.field
  cave = hollow_at(field, in_the_cave)
  for cell in cave { field.dust.place(cell, dust.capacity) }

  var viewer = Viewer.starting_over(:melt)
  viewer.send(
    :open(saved.write(World.restore(field, world.path, world.steps, none, world.dice), 0))
  )
  viewer.tool = :stone
  viewer.press_for_a_step(middle_of(320, 165))
  viewer.wait(1s)
  on_top = dust_and_room(viewer, in_the_sky).0
  viewer.tool = :dust
  viewer.drag(middle_of(320, 145), middle_of(320, 168))
  viewer.wait(1s)

  after = viewer.studio.world.field
  expect hidden_grains(after) > 3000 and cave.all(cell => after.dust.cells[cell] == dust.capacity)
  expect dust_and_room(viewer, in_the_sky).0 == on_top + 25 * 7
}
