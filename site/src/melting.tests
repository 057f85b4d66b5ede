import random
import ./field { Field }
import ./framing
import ./grid { cell_count, column_of, columns, row_of, rows }
import ./helpers/fields { add_block, grains_in, level_field, pose_of }
import ./helpers/viewer { Viewer, is_just_like }
import ./readout { Readout }
import ./saved
import ./snow
import ./world { World }

// The snow around a place, with a # for each cell that has any.
fn sketch(pack: Snowpack, left: Int, top: Int, width: Int, height: Int) -> List<Text> {
  List.filled_by(
    height,
    down => List
      .filled_by(width, across => if pack.has(cell_at(left + across, top + down)) {
        "#"
      } else {
        "."
      })
      .join(""),
  )
}

test "a tap deep in the snow leaves a cave with an arched roof, even across the join" {
  var pack = level_field(100).snow
  column = each(300, 0, 640, -1280)
  melt(edit pack, vec2(F32(column), 150))
  expect sketch(pack, column - 6, 144, 12, 12) == [
    "############",
    "#####..#####",
    "##.#....#.##",
    "###......###",
    "##........##",
    "#..........#",
    "#..........#",
    "#..........#",
    "##........##",
    "##........##",
    "####....####",
    "############",
  ]
}

test "a blade isn't cut through at its foot, but all of it goes from its tip down" {
  var field = Field {}
  add_block(edit field, 99, 102, 170)
  for column in 90..110 { melt(edit field.snow, vec2(F32(column), 187)) }
  expect sketch(field.snow, 99, 170, 3, 12).all(row => row == "###")
  expect sketch(field.snow, 99, 182, 3, 10).all(row => row.bytes.count(c => c == '#') == 1)

  for row in 165..190 { melt(edit field.snow, vec2(100, F32(row))) }
  expect field.snow.cells.sum() == 0 and field.snow.water == 3 * 22 * snow.full
}

test "a center that's just 5 cells away is within reach" {
  reached = circle(vec2(100.5, 100.5))
  expect reached.size == 81
  for (column, row) in [(95, 100), (105, 100), (100, 95), (100, 105), (103, 104)] {
    expect reached.has(cell_at(column, row))
  }
}

// Whether a cell's center is within 5 cells of a place, going the shorter way around the field.
// The place is in eighths of a cell, so nothing is rounded.
fn is_within_reach(cell: Cell, x: Int, y: Int) -> Bool {
  apart = (column_of(cell) * 8 + 4 - x).floor_mod(columns * 8)
  (across, down) = (min(apart, columns * 8 - apart), row_of(cell) * 8 + 4 - y)
  across * across + down * down <= 40 * 40
}

fn would_hang_without(pack: Snowpack, cell: Cell) -> Bool {
  var cells = copy pack.cells
  cells[cell] = 0
  Snowpack.restore(cells, pack.water + pack.cells[cell], pack.vapor) is none
}

// Crooked blades and ragged walls about the join, some of which reach the top of the grid.
fn thicket(edit rng: random.Rng) -> Snowpack {
  var pack = Snowpack()
  for row in reverse 0..rows {
    for column in -20..20 {
      if rng.below(10) < 7 { pack.lay(cell_at(column, row), rng.between(1, snow.full)) }
    }
  }

  pack
}

test "wherever it's pressed, all the snow in reach turns to water, but for what holds other snow up" {
  set_time_limit(120s)
  var rng = random.new(each(0..4)), pack = thicket(edit rng), emptied = 0, spared = 0
  for _ in 0..100 {
    x = rng.between(-200, 200) + rng.between(-2, 2) * columns * 8
    y = rng.between(-60, rows * 8 + 60)
    before = pack
    melt(edit pack, vec2(F32(x), F32(y)) / 8)

    var taken = 0
    for cell in 0..cell_count {
      if not (before.has(cell) and is_within_reach(cell, x, y)) {
        expect pack.cells[cell] == before.cells[cell]
      } else if pack.has(cell) {
        expect pack.cells[cell] == before.cells[cell] and would_hang_without(pack, cell)
        spared += 1
      } else {
        (taken, emptied) = (taken + before.cells[cell], emptied + 1)
      }
    }

    expect (pack.water, pack.vapor) == (before.water + taken, before.vapor)
    expect Snowpack.restore(pack.cells, pack.water, pack.vapor) is not none
  }

  expect emptied > 1000 and spared > 100
}

const blade_tip = vec2(355, 68)

test "a tap of Melt turns the tip of a blade to water, and changes nothing else" {
  var viewer = Viewer.starting_over(:melt)
  before = viewer.studio.world.field
  emptied = viewer.press_for_a_step(blade_tip)
  after = viewer.studio.world.field
  taken = emptied.sum(cell => before.snow.cells[cell])
  expect emptied.size == 19 and (F64(taken) / F64(snow.full)).to_fixed(1) == "16.8"
  expect (after.snow.water, after.snow.vapor) == (before.snow.water + taken, before.snow.vapor)
  expect (after.dust.pouch, after.stones.in_pile()) == (36_477, 14)
  expect viewer.studio.is_paused and viewer.studio.brought_back is none
}

test "Back undoes a tap of Melt that was too quick for any time to pass, and Forward redoes it" {
  var viewer = Viewer.starting_over(:melt)
  whole = viewer.studio.world
  for is_pressed in [true, false] { viewer.point(blade_tip, is_pressed: is_pressed) }
  tipless = viewer.studio.world
  (before, after) = (whole.field.snow, tipless.field.snow)
  expect before.cells.count(amount => amount > 0) - after.cells.count(amount => amount > 0) == 19
  expect tipless.field == Field { ..whole.field, snow: after } and after.vapor == before.vapor
  expect (tipless.steps, tipless.path, tipless.storm) == (whole.steps, whole.path, whole.storm)

  viewer.send(:back)
  expect is_just_like(viewer.studio.world, whole)
  viewer.send(:forward)
  expect is_just_like(viewer.studio.world, tipless)
}

test "a drag of Melt takes one blade and leaves its neighbors, and Back undoes each press" {
  var viewer = Viewer.starting_over(:melt)
  viewer.press_for_a_step(blade_tip)
  tipless = viewer.studio.world
  emptied = viewer.drag(vec2(354, 60), vec2(354, 96))
  expect emptied.size == 204 and emptied.all(cell => 349 <= column_of(cell) <= 358)
  expect viewer.studio.world.field.snow.water
    == tipless.field.snow.water + emptied.sum(cell => tipless.field.snow.cells[cell])

  viewer.send(:back)
  expect viewer.studio.brought_back == :melting and is_just_like(viewer.studio.world, tipless)
  viewer.send(:back)
  expect is_just_like(viewer.studio.world, World.new(1))

  // Melting again goes on from there.
  expect viewer.press_for_a_step(blade_tip).size == 19
    and not viewer.studio.timeline.can_go_forward()
}

test "Melt takes most of a blade when it's dragged down, less when up, and least when it's fast" {
  (tip, foot) = (vec2(354, 60), vec2(354, 96))
  var down = Viewer.starting_over(:melt), up = copy down, fast = copy down
  expect down.drag(tip, foot).size == 223 and up.drag(foot, tip).size == 178

  before = fast.studio.world.field.snow.cells.count(amount => amount > 0)
  for at in [tip, vec2(354, 78), foot] {
    fast.point(at)
    fast.take_steps(1)
  }

  expect before - fast.studio.world.field.snow.cells.count(amount => amount > 0) == 95
}

test "dust that was frozen in falls to the floor of a melted hole, where the brush can get it" {
  var viewer = Viewer.starting_over(:melt)
  before = viewer.studio.world.field
  hole = viewer.drag(vec2(316, 100), vec2(316, 130))
  expect hole.size == 247 and grains_in(before, hole) == 24
  expect hole.filter(cell => row_of(cell) == 125).map(cell => column_of(cell))
    == List.filled_by(10, k => 311 + k)

  viewer.wait(10s)
  after = viewer.studio.world.field
  expect grains_in(after, hole.filter(cell => row_of(cell) > 130)) == 24
  expect after.dust.pouch == 36_477
  viewer.tool = :brush
  viewer.press_for_a_step(vec2(316, 130))
  expect viewer.studio.world.field.dust.pouch == 36_501
}

fn first_stone(viewer: Viewer) -> Vec2 { pose_of(viewer.studio.world.field, 0).center }

test "Melt passes through a stone, which comes down whole, but a press that begins on it drags it" {
  var viewer = Viewer.starting_over(:melt)
  (was_at, shape) = (first_stone(viewer), viewer.studio.world.field.stones.all[0].shape)
  emptied = viewer.drag(vec2(215, 57), vec2(270, 57))
  expect emptied.size == 92 and emptied.all(cell => 58 <= row_of(cell) <= 61)
  viewer.wait(5s)
  settled = viewer.studio.world.field
  expect (first_stone(viewer) - was_at - vec2(0, 4)).length() < 1
  expect settled.stones.all[0].shape == shape and settled.stones.in_pile() == 14

  from = first_stone(viewer)
  viewer.drag(from, from + vec2(0, 30))
  expect (first_stone(viewer) - from - vec2(0, 30)).length() < 0.01
  expect viewer.studio.world.field.snow == settled.snow
}

test "Melt works across the join, and what it leaves is saved cell for cell" {
  var viewer = Viewer.starting_over(:melt)
  viewer.send(:pan_by(320.0 / 512))
  emptied = viewer.drag(vec2(320, 60), vec2(320, 130))
  expect emptied.size == 360
  expect emptied.filter(cell => row_of(cell) == 125).map(cell => column_of(cell))
    == [0, 1, 2, 3, 4, 635, 636, 637, 638, 639]
  expect emptied.all(cell => not 5 <= column_of(cell) < 635)

  left = viewer.studio.world
  viewer.send(:start_over)
  viewer.send(:open(saved.write(left, 320)))
  expect viewer.studio.brought_back == :kept and viewer.studio.world.is_same_as(left)
}

test "while Melt rests on a blade unpressed, the field is carved just as if it were left alone" {
  set_time_limit(240s)
  var viewer = Viewer.starting_over(:melt), alone = World.new(1), at_dawn = List<Int>()
  viewer.point(vec2(354, 80), is_pressed: false)
  viewer.send(:toggle_pause)
  while alone.day() < 6 {
    viewer.studio.step()
    alone.step(1)
    if alone.steps % world.steps_per_day == 0 { at_dawn.push(Readout.of(viewer.studio.world).snow) }
  }

  expect at_dawn == [74, 67, 59, 53, 45] and is_just_like(viewer.studio.world, alone)
  viewer.point(vec2(320, 10))
  expect viewer.studio.world.hand.grip is :melting
    and viewer.studio.world.field.snow == alone.field.snow
}

test "a press of Melt on the sun's ring moves the sun, and melts nothing wherever it goes" {
  var viewer = Viewer.starting_over(:melt)
  before = viewer.studio.world
  viewer.drag(framing.origin + before.path.noon(), blade_tip)
  expect viewer.studio.world.path != before.path
    and viewer.studio.world.field.snow == before.field.snow
}

test "Melt takes a storm's fresh snow for as long as it's held, and Back undoes all of that" {
  set_time_limit(120s)
  var viewer = Viewer.starting_over(:melt)
  viewer.send(:storm)
  viewer.take_steps(10)
  before = viewer.studio.world

  // This is the open air over a pit, which the storm fills.
  under_pointer = cell_at(316, 90)
  viewer.point(vec2(316, 90))
  while viewer.studio.world.is_snowing() {
    viewer.studio.step()
    expect not viewer.studio.world.field.snow.has(under_pointer)
  }

  expect viewer.studio.world.field.snow.has(cell_at(306, 90))
  viewer.send(:back)
  expect viewer.studio.brought_back == :melting and is_just_like(viewer.studio.world, before)
}

test "when Melt is held through a dawn, Back stops there, and then undoes the whole press" {
  set_time_limit(120s)
  var viewer = Viewer.starting_over(:melt)
  viewer.send(:toggle_speed)
  viewer.take_steps(290)
  before = viewer.studio.world
  expect not viewer.drag(vec2(354, 70), vec2(354, 110)).is_empty()
  viewer.send(:back)
  expect viewer.studio.brought_back == :dawn
  viewer.send(:back)
  expect viewer.studio.brought_back == :melting and is_just_like(viewer.studio.world, before)
}
