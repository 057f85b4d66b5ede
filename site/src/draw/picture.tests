// These open the page, and look in its picture for what the world has.
import shading { Vec2, direction, vec2 }
import test_tabs { BrowserTab, css, role, wait }
import ../framing
import ../grid { cell_at, column_of, row_of, rows, whole }
import ../hand { Pointer }
import ../helpers/browsing { moment, open_page, pile, pouch, press, run_for, wide_screen }
import ../helpers/fields { pose_of }
import ../helpers/looking { brightness, color_at, is_blue, is_brown, is_gold, look, point_at, tap }
import ../opening
import ../ray { Ray }
import ../snow
import ../sun { SunPath }
import ../traces { Kind, Trace }
import ../world { World }

with test_tabs

// The first row of a column that has snow in it.
fn surface_at(world: World, column: Int) -> F32 {
  F32(List.filled_by(rows, row => world.field.snow.has(cell_at(column, row))).find(true) else rows)
}

test "the sun is in the sky, and the snow is gold where the sun strikes it and blue in the shade" {
  set_time_limit(480s)
  tab = open_page()
  look(tab)
  world = World.new(1)
  sun_at = framing.origin + world.sun().place
  expect brightness(color_at(tab, sun_at)) > 740
  expect is_blue(color_at(tab, sun_at + vec2(120, -20)))
  expect is_blue(color_at(tab, vec2(320, 150)))

  // The picture works out its own shadows, which have to agree with the rays that do the carving.
  var sunny = List<Vec2>(), shaded = List<Vec2>()
  for column in 200..370 by 2 {
    top = vec2(F32(column), surface_at(world, column)) + 0.5
    if is_in_sun(world, top, 1) { sunny.push(top) }

    // A shadow's edge is soft in the picture, so these are places that are well inside one.
    if [-2, 0, 2].all(aside => not is_in_sun(world, top + vec2(F32(aside), 0), 14)) {
      shaded.push(top)
    }
  }

  expect sunny.size > 20 and sunny.count(top => is_gold(color_at(tab, top))) > sunny.size * 8 / 10
  expect shaded.size > 8 and shaded.all(top => is_blue(color_at(tab, top)))
}

// Whether the sunbeam that's aimed at a place gets to within `slack` rows of it.
fn is_in_sun(world: World, at: Vec2, slack: F32) -> Bool {
  heading = world.sun().heading()
  ray = Ray.new(whole(at.x - (at.y + 0.5) * heading.x / heading.y), -1, heading, 0.5)
  ray.cast(world.field) is some(steps) and F32(ray.row_after(steps)) + 0.5 >= at.y - slack
}

test "after six hurried days, each blade is drawn unbroken to its tip, with open air around it" {
  set_time_limit(480s)
  var world = World.new(1)
  for _ in 0..3 { world.step(1) }
  for _ in 0..2160 { world.step(4) }
  pack = world.field.snow

  // The blade in column 503 has a neck of almost no snow, over which its tip once seemed to float.
  expect 0 < pack.cells[cell_at(503, 93)] < 1000 and pack.cells[cell_at(503, 91)] == snow.full

  tab = open_page()
  tab.click("Hurry the days")
  run_for(tab, 36s)
  tab.click("Pause")
  run_for(tab, 3s)

  // With one pixel to a cell, the soft edges of a gap would hide it.
  tab.resize(560, 310, pixel_ratio: 2.0)
  look(tab)

  // The mountains behind these rows are far darker than any ice.
  for row in 86..112 {
    for column in 490..535 {
      cell = cell_at(column, row)
      around = List.filled_by(25, k => cell_at(column + k % 5 - 2, row + k / 5 - 2))
      if around.all(near => not pack.has(near)) { expect brightness_of(tab, column, row) < 200 }
      if pack.cells[cell] == snow.full { expect brightness_of(tab, column, row) > 350 }
      if pack.has(cell) {
        expect [-1, 0, 1].any(side => brightness_of(tab, column + side, row + 1) > 350)
      }
    }
  }
}

fn brightness_of(tab: BrowserTab, column: Int, row: Int) -> Int {
  brightness(color_at(tab, vec2(F32(column), F32(row)) + 0.5))
}

test "the first screen has stones on pedestals and a heap of dust, with mountains behind" {
  set_time_limit(480s)
  tab = open_page()
  look(tab)
  world = World.new(1)
  for id in 0..2 {
    pose = pose_of(world.field, id)
    expect is_brown(color_at(tab, pose.center - vec2(0, 3)))
    expect is_blue(color_at(tab, pose.center + vec2(0, 16)))
  }

  heap = vec2(F32(opening.heap_column), surface_at(world, opening.heap_column))
  expect is_brown(color_at(tab, heap - vec2(0, 2)))

  // A band of old dust shows as specks in the ice.
  buried = List
    .filled_by(20 * grid.columns, k => cell_at(0, 150) + k)
    .filter(cell => world.field.dust.cells[cell] == 3)
  specks = buried
    .filter(cell => 100 < column_of(cell) < 540)
    .map(cell => vec2(F32(column_of(cell)), F32(row_of(cell))) + 0.5)
  expect specks[..40].count(at => color_at(tab, at).r > color_at(tab, at - vec2(0, 6)).r + 20) > 8

  // The open sky changes smoothly from side to side, and the mountains don't.
  expect roughness(tab, -40) < 60 and roughness(tab, 40) > 150
}

test "the meltwater mirrors the field, so it's bright under the snow and dark under the mountains" {
  set_time_limit(480s)
  tab = open_page()
  look(tab)
  world = World.new(1)
  var under_snow = List<Int>(), under_air = List<Int>()
  for column in 260..380 by 2 {
    shade = brightness(color_at(tab, vec2(F32(column), F32(rows + 32))))
    if surface_at(world, column) < 88 { under_snow.push(shade) }
    if surface_at(world, column) > 104 { under_air.push(shade) }
  }

  expect under_snow.sum() / under_snow.size > under_air.sum() / under_air.size + 80
}

fn roughness(tab: BrowserTab, y: F32) -> Int {
  shades = List.filled_by(25, k => brightness(color_at(tab, vec2(60 + F32(k) * 3.5, y))))
  List.filled_by(24, k => (shades[k + 1] - shades[k]).abs()).sum()
}

test "a stone appears where it's held, falls when it's let go, and can be brushed away" {
  set_time_limit(480s)
  tab = open_page()
  tab.click("Pause")
  tab.click("Stone")
  expect tab.has_text(role(:status), "set down a stone")
  point_at(tab, vec2(246, 10))
  tab.pointer_down()
  look(tab)
  expect is_brown(color_at(tab, vec2(246, 7))) and pile(tab) == "13"

  // It lands on the slab that's already there.
  tab.pointer_up()
  run_for(tab, 1.5s)
  look(tab)
  expect is_blue(color_at(tab, vec2(246, 7))) and is_brown(color_at(tab, vec2(246, 39)))

  tab.click("Brush")
  tap(tab, vec2(246, 36))
  look(tab)
  expect is_blue(color_at(tab, vec2(246, 39))) and pile(tab) == "14"

  // The brush's reach is marked by a thin, warm ring.
  ring = color_at(tab, vec2(254.8, 36))
  expect ring.r > ring.b
}

test "Melt's circle shows where, a tap takes the blade's tip from the picture, and Back restores it" {
  set_time_limit(480s)
  tab = open_page()
  tab.click("Start over")
  (tip, on_circle) = (vec2(355, 71.5), vec2(350.5, 66.5))
  point_at(tab, vec2(355, 68))
  look(tab)
  expect is_blue(color_at(tab, on_circle))

  tab.click("Melt")
  point_at(tab, vec2(355, 68))
  look(tab)
  ring = color_at(tab, on_circle)
  expect ring.r > ring.b and brightness(color_at(tab, tip)) > 500

  tap(tab, vec2(355, 68))
  look(tab)
  expect brightness(color_at(tab, tip)) < 400
  expect tab.has_text(role(:status), "Press or drag to melt a little snow.")
  expect tab.attribute("Pause", "aria-pressed") == "true"

  tap(tab, vec2(355, 73))
  press(tab, "z")
  expect moment(tab) == "Day 1, before melting"
  press(tab, "z")
  look(tab)
  expect brightness(color_at(tab, tip)) > 500
}

test "a slab that leans on the cone is drawn at its angle, from end to end" {
  set_time_limit(480s)
  (at, id) = (vec2(412, 40), 2)
  var world = World.new(1)
  for is_pressed in [true, false] { world.point(Pointer { at, is_pressed }, :stone) }
  for _ in 0..180 { world.step(0) }
  pose = pose_of(world.field, id)
  expect pose.angle.abs() > 0.25

  tab = open_page()
  tab.click("Pause")
  tab.click("Stone")
  tap(tab, at)
  run_for(tab, 3s)
  look(tab)
  for along in [-0.8, 0.8] {
    on_top = vec2(F32(along) * world.field.stones.all[id].shape.half_size.x, -1.5)
    expect is_brown(color_at(tab, pose.center + on_top.rotate(direction(pose.angle))))
  }
}

test "dust is seen to fall from the pointer, and to heap up where it lands" {
  set_time_limit(480s)
  tab = open_page()
  point_at(tab, vec2(246, 10))
  tab.pointer_down()
  run_for(tab, 3s)
  look(tab)
  stream = List.filled_by(12, k => color_at(tab, vec2(246, 14 + F32(k))))
  expect stream.count(color => color.r > color.b) > 4

  tab.pointer_up()
  run_for(tab, 1.5s)
  look(tab)
  expect is_blue(color_at(tab, vec2(246, 20))) and is_brown(color_at(tab, vec2(246, 44)))
  expect pouch(tab) == "89%"
}

test "a thin layer of dust shows along the top of a stone" {
  set_time_limit(480s)
  stones = World.new(1).field.stones
  tab = open_page()
  tab.click("Pause")
  run_for(tab, 3s)
  for middle in opening.stone_columns {
    on_top = List.filled_by(16, k => {
      var row = 0
      while not stones.covers(cell_at(middle - 8 + k, row + 1)) { row += 1 }
      vec2(F32(middle - 8 + k), F32(row)) + 0.5
    })

    look(tab)
    clean = on_top.map(at => brightness(color_at(tab, at)))
    for at in on_top { tap(tab, at - vec2(0, 5)) }
    run_for(tab, 1s)
    look(tab)
    changes = List.filled_by(16, k => (brightness(color_at(tab, on_top[k])) - clean[k]).abs())
    expect changes.count(change => change > 30) > 8
  }
}

test "glints, wisps and drips are seen where the world has them, and fade once the sun stops" {
  set_time_limit(480s)
  var world = World.new(1)
  for _ in 0..122 { world.step(1) }
  places = Kind.all.map(
    kind => world.traces.all.filter(trace => trace.kind == kind).filter_map(brightest_place)
  )

  tab = open_page()
  wait(1950ms)
  look(tab)
  tab.click("Pause")
  with_traces = places.map(group => group.map(at => brightness(color_at(tab, at))))
  run_for(tab, 3s)
  look(tab)
  for kind, group in places {
    dimmed =
      List.filled_by(group.size, k => with_traces[kind][k] - brightness(color_at(tab, group[k])))
    expect group.size > 4 and dimmed.count(change => change > 12) > group.size / 2
  }
}

// Where a young trace shows best, if that's in the middle of the window.
fn brightest_place(trace: Trace) -> Vec2? {
  if not (14 < trace.age < 36 and 60 < trace.from.x < 580 and trace.start == 0) { return none }
  now = trace.from.mix(trace.to, trace.age / F32(traces.lifetime))
  match trace.kind {
    :glint => trace.from
      + (trace.to - trace.from).normalize_or_zero() * (trace.age * traces.glint_speed - 5)
    :wisp => now
    :drip => now - vec2(0, 1.5)
  }
}

test "a wide window shows every stone, falling grain and trace each time that the field comes round" {
  set_time_limit(480s)
  var world = World.new(1)
  for _ in 0..122 { world.step(1) }

  // These are seen a lap to each side as well.
  sparks = world.traces.all.filter_map(brightest_place).filter(at => 200 < at.x < 440)
  stream = List.filled_by(12, k => vec2(246, 14 + F32(k)))
  laps = [-1, 0, 1].map(lap => vec2(F32(lap * grid.columns), 0))

  tab = open_page(wide_screen)
  wait(1950ms)
  look(tab)
  tab.click("Pause")
  with_traces = laps.map(lap => sparks.map(at => brightness(color_at(tab, at + lap, wide_screen))))
  run_for(tab, 3s)
  point_at(tab, vec2(246, 10) + laps[2], wide_screen)
  tab.pointer_down()
  run_for(tab, 500ms)
  look(tab)
  for k, lap in laps {
    dimmed = List.filled_by(
      sparks.size,
      n => with_traces[k][n] - brightness(color_at(tab, sparks[n] + lap, wide_screen)),
    )
    expect sparks.size > 8 and dimmed.count(change => change > 12) > sparks.size / 2
    expect stream.map(at => color_at(tab, at + lap, wide_screen)).count(color => color.r > color.b)
      > 4
    for stone in world.field.stones.all {
      at = (stone.pose else continue).center + lap - vec2(0, 3)
      if at.x < 1090 { expect is_brown(color_at(tab, at, wide_screen)) }
    }
  }
}

test "at night the sky is dark and has stars in it, and the snow has no gold" {
  set_time_limit(480s)
  tab = open_page()
  tab.click("Hurry the days")
  run_for(tab, 4.3s)
  look(tab)
  sky = List
    .filled_by(300, k => brightness(color_at(tab, vec2(50 + F32(k % 100), -45.5 + F32(k / 100)))))
    .sorted()
  expect sky[150] < 130 and sky[299] > sky[150] + 60
  expect List
    .filled_by(60, k => color_at(tab, vec2(280 + F32(k), 80)))
    .all(color => not is_gold(color))
}

test "a storm hides the sun, fills the air with flakes and brings the snow back" {
  set_time_limit(480s)
  tab = open_page()
  look(tab)
  expect white_pixels(tab) == 0
  clear_sky = color_at(tab, vec2(120, -40))
  tab.click("Bring fresh snow")
  run_for(tab, 4s)
  look(tab)
  expect tab.has_text(role(:status), "A storm")
  expect white_pixels(tab) > 1
  expect Int(color_at(tab, vec2(120, -40)).r) > Int(clear_sky.r) + 25
  sun_at = framing.origin + sun.usual_path.sun_at(1.0 / 3.0).place
  expect brightness(color_at(tab, sun_at)) < 600

  run_for(tab, 10.3s)
  expect tab.texts(css(".ledger li")) == ["100% snow", "0% water", "0% vapor"]
  expect not tab.has_text(role(:status), "A storm")
}

// How many pixels are close to white, along a line in the open sky.
fn white_pixels(tab: BrowserTab) -> Int {
  List.filled_by(150, k => color_at(tab, vec2(50 + F32(k), -55))).count(color => color.r > 150)
}
