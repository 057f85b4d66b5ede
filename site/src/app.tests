import shading { Vec2, direction, vec2 }
import test_tabs { BrowserTab, becomes_true, css, open_tab, role, wait }
import ./framing
import ./grid { cell_at, column_of, row_of, rows, whole }
import ./hand { Pointer }
import ./helpers/browsing { moment, open_page, pile, pouch, press, run_for, wide_screen }
import ./helpers/fields { pose_of }
import ./helpers/looking { brightness, color_at, is_blue, is_brown, is_gold, look, point_at, tap }
import ./opening
import ./ray { Ray }
import ./snow
import ./sun { SunPath }
import ./traces { Kind, Trace }
import ./world { World }

with test_tabs

// The first row of a column that has snow in it.
fn surface_at(world: World, column: Int) -> F32 {
  F32(List.filled_by(rows, row => world.field.snow.has(cell_at(column, row))).find(true) else rows)
}

test "the sun is in the sky, and the snow is gold where the sun strikes it and blue in the shade" {
  set_time_limit(480s)
  tab = open_page()
  look(tab)
  world = World.new(1)
  sun_at = framing.origin + world.sun().place
  expect brightness(color_at(tab, sun_at)) > 740
  expect is_blue(color_at(tab, sun_at + vec2(120, -20)))
  expect is_blue(color_at(tab, vec2(320, 150)))

  // The picture works out its own shadows, which have to agree with the rays that do the carving.
  var sunny = List<Vec2>(), shaded = List<Vec2>()
  for column in 200..370 by 2 {
    top = vec2(F32(column), surface_at(world, column)) + 0.5
    if is_in_sun(world, top, 1) { sunny.push(top) }

    // A shadow's edge is soft in the picture, so these are places that are well inside one.
    if [-2, 0, 2].all(aside => not is_in_sun(world, top + vec2(F32(aside), 0), 14)) {
      shaded.push(top)
    }
  }

  expect sunny.size > 20 and sunny.count(top => is_gold(color_at(tab, top))) > sunny.size * 8 / 10
  expect shaded.size > 8 and shaded.all(top => is_blue(color_at(tab, top)))
}

// Whether the sunbeam that's aimed at a place gets to within `slack` rows of it.
fn is_in_sun(world: World, at: Vec2, slack: F32) -> Bool {
  heading = world.sun().heading()
  ray = Ray.new(whole(at.x - (at.y + 0.5) * heading.x / heading.y), -1, heading, 0.5)
  ray.cast(world.field) is some(steps) and F32(ray.row_after(steps)) + 0.5 >= at.y - slack
}

test "after six hurried days, each blade is drawn unbroken to its tip, with open air around it" {
  set_time_limit(480s)
  var world = World.new(1)
  for _ in 0..3 { world.step(1) }
  for _ in 0..2160 { world.step(4) }
  pack = world.field.snow

  // The blade in column 503 has a neck of almost no snow, over which its tip once seemed to float.
  expect 0 < pack.cells[cell_at(503, 93)] < 1000 and pack.cells[cell_at(503, 91)] == snow.full

  tab = open_page()
  tab.click("Hurry the days")
  run_for(tab, 36s)
  tab.click("Pause")
  run_for(tab, 3s)

  // With one pixel to a cell, the soft edges of a gap would hide it.
  tab.resize(560, 310, pixel_ratio: 2.0)
  look(tab)

  // The mountains behind these rows are far darker than any ice.
  for row in 86..112 {
    for column in 490..535 {
      cell = cell_at(column, row)
      around = List.filled_by(25, k => cell_at(column + k % 5 - 2, row + k / 5 - 2))
      if around.all(near => not pack.has(near)) { expect brightness_of(tab, column, row) < 200 }
      if pack.cells[cell] == snow.full { expect brightness_of(tab, column, row) > 350 }
      if pack.has(cell) {
        expect [-1, 0, 1].any(side => brightness_of(tab, column + side, row + 1) > 350)
      }
    }
  }
}

fn brightness_of(tab: BrowserTab, column: Int, row: Int) -> Int {
  brightness(color_at(tab, vec2(F32(column), F32(row)) + 0.5))
}

test "the first screen has stones on pedestals and a heap of dust, with mountains behind" {
  set_time_limit(480s)
  tab = open_page()
  look(tab)
  world = World.new(1)
  for id in 0..2 {
    pose = pose_of(world.field, id)
    expect is_brown(color_at(tab, pose.center - vec2(0, 3)))
    expect is_blue(color_at(tab, pose.center + vec2(0, 16)))
  }

  heap = vec2(F32(opening.heap_column), surface_at(world, opening.heap_column))
  expect is_brown(color_at(tab, heap - vec2(0, 2)))

  // A band of old dust shows as specks in the ice.
  buried = List
    .filled_by(20 * grid.columns, k => cell_at(0, 150) + k)
    .filter(cell => world.field.dust.cells[cell] == 3)
  specks = buried
    .filter(cell => 100 < column_of(cell) < 540)
    .map(cell => vec2(F32(column_of(cell)), F32(row_of(cell))) + 0.5)
  expect specks[..40].count(at => color_at(tab, at).r > color_at(tab, at - vec2(0, 6)).r + 20) > 8

  // The open sky changes smoothly from side to side, and the mountains don't.
  expect roughness(tab, -40) < 60 and roughness(tab, 40) > 150
}

test "the meltwater mirrors the field, so it's bright under the snow and dark under the mountains" {
  set_time_limit(480s)
  tab = open_page()
  look(tab)
  world = World.new(1)
  var under_snow = List<Int>(), under_air = List<Int>()
  for column in 260..380 by 2 {
    shade = brightness(color_at(tab, vec2(F32(column), F32(rows + 32))))
    if surface_at(world, column) < 88 { under_snow.push(shade) }
    if surface_at(world, column) > 104 { under_air.push(shade) }
  }

  expect under_snow.sum() / under_snow.size > under_air.sum() / under_air.size + 80
}

fn roughness(tab: BrowserTab, y: F32) -> Int {
  shades = List.filled_by(25, k => brightness(color_at(tab, vec2(60 + F32(k) * 3.5, y))))
  List.filled_by(24, k => (shades[k + 1] - shades[k]).abs()).sum()
}

test "a stone appears where it's held, falls when it's let go, and can be brushed away" {
  set_time_limit(480s)
  tab = open_page()
  tab.click("Pause")
  tab.click("Stone")
  expect tab.has_text(role(:status), "set down a stone")
  point_at(tab, vec2(246, 10))
  tab.pointer_down()
  look(tab)
  expect is_brown(color_at(tab, vec2(246, 7))) and pile(tab) == "13"

  // It lands on the slab that's already there.
  tab.pointer_up()
  run_for(tab, 1.5s)
  look(tab)
  expect is_blue(color_at(tab, vec2(246, 7))) and is_brown(color_at(tab, vec2(246, 39)))

  tab.click("Brush")
  tap(tab, vec2(246, 36))
  look(tab)
  expect is_blue(color_at(tab, vec2(246, 39))) and pile(tab) == "14"

  // The brush's reach is marked by a thin, warm ring.
  ring = color_at(tab, vec2(254.8, 36))
  expect ring.r > ring.b
}

test "Melt's circle shows where, a tap takes the blade's tip from the picture, and Back restores it" {
  set_time_limit(480s)
  tab = open_page()
  tab.click("Start over")
  (tip, on_circle) = (vec2(355, 71.5), vec2(350.5, 66.5))
  point_at(tab, vec2(355, 68))
  look(tab)
  expect is_blue(color_at(tab, on_circle))

  tab.click("Melt")
  point_at(tab, vec2(355, 68))
  look(tab)
  ring = color_at(tab, on_circle)
  expect ring.r > ring.b and brightness(color_at(tab, tip)) > 500

  tap(tab, vec2(355, 68))
  look(tab)
  expect brightness(color_at(tab, tip)) < 400
  expect tab.has_text(role(:status), "Press or drag to melt a little snow.")
  expect tab.attribute("Pause", "aria-pressed") == "true"

  tap(tab, vec2(355, 73))
  press(tab, "z")
  expect moment(tab) == "Day 1, before melting"
  press(tab, "z")
  look(tab)
  expect brightness(color_at(tab, tip)) > 500
}

test "a slab that leans on the cone is drawn at its angle, from end to end" {
  set_time_limit(480s)
  (at, id) = (vec2(412, 40), 2)
  var world = World.new(1)
  for is_pressed in [true, false] { world.point(Pointer { at, is_pressed }, :stone) }
  for _ in 0..180 { world.step(0) }
  pose = pose_of(world.field, id)
  expect pose.angle.abs() > 0.25

  tab = open_page()
  tab.click("Pause")
  tab.click("Stone")
  tap(tab, at)
  run_for(tab, 3s)
  look(tab)
  for along in [-0.8, 0.8] {
    on_top = vec2(F32(along) * world.field.stones.all[id].shape.half_size.x, -1.5)
    expect is_brown(color_at(tab, pose.center + on_top.rotate(direction(pose.angle))))
  }
}

test "dust is seen to fall from the pointer, and to heap up where it lands" {
  set_time_limit(480s)
  tab = open_page()
  point_at(tab, vec2(246, 10))
  tab.pointer_down()
  run_for(tab, 3s)
  look(tab)
  stream = List.filled_by(12, k => color_at(tab, vec2(246, 14 + F32(k))))
  expect stream.count(color => color.r > color.b) > 4

  tab.pointer_up()
  run_for(tab, 1.5s)
  look(tab)
  expect is_blue(color_at(tab, vec2(246, 20))) and is_brown(color_at(tab, vec2(246, 44)))
  expect pouch(tab) == "89%"
}

test "a thin layer of dust shows along the top of a stone" {
  set_time_limit(480s)
  stones = World.new(1).field.stones
  tab = open_page()
  tab.click("Pause")
  run_for(tab, 3s)
  for middle in opening.stone_columns {
    on_top = List.filled_by(16, k => {
      var row = 0
      while not stones.covers(cell_at(middle - 8 + k, row + 1)) { row += 1 }
      vec2(F32(middle - 8 + k), F32(row)) + 0.5
    })

    look(tab)
    clean = on_top.map(at => brightness(color_at(tab, at)))
    for at in on_top { tap(tab, at - vec2(0, 5)) }
    run_for(tab, 1s)
    look(tab)
    changes = List.filled_by(16, k => (brightness(color_at(tab, on_top[k])) - clean[k]).abs())
    expect changes.count(change => change > 30) > 8
  }
}

test "the ring in the sky and the sliders both set the sun's path" {
  set_time_limit(480s)
  tab = open_page()
  tab.click("Pause")
  path = SunPath { lean: -0.5, breadth: 0.6 }
  point_at(tab, framing.origin + sun.usual_path.noon())
  tab.pointer_down()
  point_at(tab, framing.origin + path.noon())
  tab.pointer_up()
  look(tab)
  expect (tab.value("Lean"), tab.value("Arch")) == ("-50", "60")
  expect is_gold(color_at(tab, framing.origin + path.noon() + vec2(9, 0)))
  dots = List.filled_by(8, k => framing.origin + path.sun_at(F32(30 + k) / 48 * sun.daylight).place)
  expect dots.count(dot => color_at(tab, dot).r > 130) > 5

  tab.type("Lean", "100")
  tab.type("Arch", "0")
  look(tab)
  sun_at = framing.origin + SunPath { lean: 1, breadth: 0 }.sun_at(1.0 / 6.0).place
  expect brightness(color_at(tab, sun_at)) > 740
}

test "the count shows where the snow has gone, and changes only while the sun moves" {
  set_time_limit(480s)
  tab = open_page()
  tab.click("Pause")
  counts: List<Text> = ["82% snow", "14% water", "4% vapor"]
  run_for(tab, 6s)
  expect tab.texts(css(".ledger li")) == counts and tab.is_visible("Day 1")

  tab.click("Hurry the days")
  run_for(tab, 6s)
  expect tab.texts(css(".ledger li")) != counts and tab.is_visible("Day 2")
}

test "glints, wisps and drips are seen where the world has them, and fade once the sun stops" {
  set_time_limit(480s)
  var world = World.new(1)
  for _ in 0..122 { world.step(1) }
  places = Kind.all.map(
    kind => world.traces.all.filter(trace => trace.kind == kind).filter_map(brightest_place)
  )

  tab = open_page()
  wait(1950ms)
  look(tab)
  tab.click("Pause")
  with_traces = places.map(group => group.map(at => brightness(color_at(tab, at))))
  run_for(tab, 3s)
  look(tab)
  for kind, group in places {
    dimmed =
      List.filled_by(group.size, k => with_traces[kind][k] - brightness(color_at(tab, group[k])))
    expect group.size > 4 and dimmed.count(change => change > 12) > group.size / 2
  }
}

// Where a young trace shows best, if that's in the middle of the window.
fn brightest_place(trace: Trace) -> Vec2? {
  if not (14 < trace.age < 36 and 60 < trace.from.x < 580 and trace.start == 0) { return none }
  now = trace.from.mix(trace.to, trace.age / F32(traces.lifetime))
  match trace.kind {
    :glint => trace.from
      + (trace.to - trace.from).normalize_or_zero() * (trace.age * traces.glint_speed - 5)
    :wisp => now
    :drip => now - vec2(0, 1.5)
  }
}

test "a wide window shows every stone, falling grain and trace each time that the field comes round" {
  set_time_limit(480s)
  var world = World.new(1)
  for _ in 0..122 { world.step(1) }

  // These are seen a lap to each side as well.
  sparks = world.traces.all.filter_map(brightest_place).filter(at => 200 < at.x < 440)
  stream = List.filled_by(12, k => vec2(246, 14 + F32(k)))
  laps = [-1, 0, 1].map(lap => vec2(F32(lap * grid.columns), 0))

  tab = open_page(wide_screen)
  wait(1950ms)
  look(tab)
  tab.click("Pause")
  with_traces = laps.map(lap => sparks.map(at => brightness(color_at(tab, at + lap, wide_screen))))
  run_for(tab, 3s)
  point_at(tab, vec2(246, 10) + laps[2], wide_screen)
  tab.pointer_down()
  run_for(tab, 500ms)
  look(tab)
  for k, lap in laps {
    dimmed = List.filled_by(
      sparks.size,
      n => with_traces[k][n] - brightness(color_at(tab, sparks[n] + lap, wide_screen)),
    )
    expect sparks.size > 8 and dimmed.count(change => change > 12) > sparks.size / 2
    expect stream.map(at => color_at(tab, at + lap, wide_screen)).count(color => color.r > color.b)
      > 4
    for stone in world.field.stones.all {
      at = (stone.pose else continue).center + lap - vec2(0, 3)
      if at.x < 1090 { expect is_brown(color_at(tab, at, wide_screen)) }
    }
  }
}

test "at night the sky is dark and has stars in it, and the snow has no gold" {
  set_time_limit(480s)
  tab = open_page()
  tab.click("Hurry the days")
  run_for(tab, 4.3s)
  look(tab)
  sky = List
    .filled_by(300, k => brightness(color_at(tab, vec2(50 + F32(k % 100), -45.5 + F32(k / 100)))))
    .sorted()
  expect sky[150] < 130 and sky[299] > sky[150] + 60
  expect List
    .filled_by(60, k => color_at(tab, vec2(280 + F32(k), 80)))
    .all(color => not is_gold(color))
}

test "a storm hides the sun, fills the air with flakes and brings the snow back" {
  set_time_limit(480s)
  tab = open_page()
  look(tab)
  expect white_pixels(tab) == 0
  clear_sky = color_at(tab, vec2(120, -40))
  tab.click("Bring fresh snow")
  run_for(tab, 4s)
  look(tab)
  expect tab.has_text(role(:status), "A storm")
  expect white_pixels(tab) > 1
  expect Int(color_at(tab, vec2(120, -40)).r) > Int(clear_sky.r) + 25
  sun_at = framing.origin + sun.usual_path.sun_at(1.0 / 3.0).place
  expect brightness(color_at(tab, sun_at)) < 600

  run_for(tab, 10.3s)
  expect tab.texts(css(".ledger li")) == ["100% snow", "0% water", "0% vapor"]
  expect not tab.has_text(role(:status), "A storm")
}

// How many pixels are close to white, along a line in the open sky.
fn white_pixels(tab: BrowserTab) -> Int {
  List.filled_by(150, k => color_at(tab, vec2(50 + F32(k), -55))).count(color => color.r > 150)
}

const too_high = "A stone was stacked too high, so it went back to the pile."

test "when a storm lifts a stone off the top of a stack, the page says why and where it went" {
  set_time_limit(480s)
  tab = open_page()
  tab.click("Hurry the days")
  run_for(tab, 30s)
  tab.click("Pause")
  tab.click("Stone")
  for _ in 0..8 {
    tap(tab, vec2(320, -10))
    run_for(tab, 2s)
  }

  expect tab.is_visible("Day 6") and pile(tab) == "6" and not tab.is_visible(too_high)
  tab.click("Bring fresh snow")
  tab.set_frame_rate(15)
  expect becomes_true(14s, () => pile(tab) != "6")
  expect tab.has_text(role(:status), "A storm") and tab.has_text(css("[aria-live]"), too_high)

  // The others follow within seconds, and one notice counts them all.
  always(() => tab.count(css(".toast")) == 1, () => run_for(tab, 5s))
  returned = (pile(tab).to_int() else 0) - 6
  expect returned >= 2
  expect tab.is_visible("{returned} stones were stacked too high, so they went back to the pile.")

  // The notice goes with its world, and doesn't come back with it.
  tab.press("z")
  wait(100ms)
  expect tab.count(css(".toast")) == 0
  always(
    () => tab.count(css(".toast")) == 0,
    () => {
      while moment(tab) != "Day 6, before the storm" { press(tab, "z") }
      expect pile(tab) == "6"
      while tab.is_enabled("Forward") { press(tab, "x") }
      run_for(tab, 1s)
    },
  )

  expect pile(tab) == "{6 + returned}"
}

test "the sculpture outlasts the loss of the GPU" {
  set_time_limit(480s)
  tab = open_page()
  tab.click("Stone")
  tap(tab, vec2(246, 36))
  tab.lose_gpu(missing_for: 1s)
  run_for(tab, 3s)
  look(tab)
  expect is_brown(color_at(tab, vec2(246, 39)))
}

test "a browser with no GPU is told so" {
  tab = open_tab("/")
  wait(100ms)
  expect tab.is_visible("This page needs WebGPU.")
}

test "the keys work the controls" {
  tab = open_tab("/")
  for (key, label) in [
    ("2", "Stone"), ("3", "Brush"), ("4", "Melt"), ("1", "Dust"), ("f", "Hurry the days"),
    ("p", "Pause"), ("s", "Bring fresh snow"),
  ] {
    expect tab.attribute(label, "aria-pressed") == "false"
    tab.press(key)
    wait(100ms)
    expect tab.attribute(label, "aria-pressed") == "true"
  }

  // A storm can't come while time is stopped.
  expect tab.attribute("Pause", "aria-pressed") == "false"
}

test "a tool's or a toggle's key that's held down acts once" {
  tab = open_tab("/")
  command = commands[each(0..7)]
  tab.key_down(command.keys)
  for _ in 0..3 {
    wait(100ms)
    expect tab.attribute(command.label, "aria-pressed") == "true"
    tab.key_repeat(command.keys)
  }
}

test "every tooltip is shown to someone who tabs through the page" {
  tab = open_tab("/")
  var shown = Set<Text>()
  for _ in 0..17 {
    tab.press("tab")
    wait(1s)
    for tip in tab.texts(role(:tooltip)) { shown.add(tip) }
  }

  expect shown.has("A narrow arch cuts tall blades, and a broad one undercuts stones.")
  expect shown.size == tab.count(css("button, input"))
}

test "a stone can be set down with the keyboard alone" {
  tab = open_tab("/")
  for key in ["2", "tab", "space"] { tab.press(key) }
  wait(100ms)
  expect pile(tab) == "13"
}

// A move goes to a place in hundredths of the window, with a tool and with or without a press.
data Stroke { tool: Str, to: (Int, Int), is_pressed: Bool }

// Makes the strokes by one means or the other, and returns what the dock says after each.
fn sculpt(strokes: [Stroke], by_keys: Bool) -> List<List<Text>> {
  // In this window each hundredth is a whole pixel, so the mouse can go just where the keys do.
  // Each means has a browser to itself, so that it starts from the opening field.
  tab = open_page(browser: if by_keys { "keys" } else { "mouse" })
  tab.resize(500, 300)
  tab.press("p")
  tab.press("tab")
  var x = 50, y = 30, said = List<List<Text>>()
  if not by_keys { tab.point_at(css("canvas"), F64(x * 5), F64(y * 3)) }
  for stroke in strokes {
    tab.press(stroke.tool)
    if stroke.is_pressed {
      if by_keys { tab.key_down("space") } else { tab.pointer_down() }
    }

    while (x, y) != stroke.to {
      (across, down) = ((stroke.to.0 - x).clamp(-1, 1), (stroke.to.1 - y).clamp(-1, 1))
      if across != 0 { x += across } else { y += down }
      if by_keys {
        tab.press(
          if across != 0 { ["left", "", "right"][across + 1] } else { ["up", "", "down"][down + 1] }
        )
      } else {
        tab.point_at(css("canvas"), F64(x * 5), F64(y * 3))
      }
    }

    run_for(tab, 1s)
    if stroke.is_pressed {
      if by_keys { tab.key_up("space") } else { tab.pointer_up() }
    }

    run_for(tab, 1s)
    said.push([pouch(tab), pile(tab), tab.value("Lean"), tab.value("Arch")])
  }

  tab.close()
  said
}

test "whatever the mouse does on the picture, the arrows and the space bar do too" {
  set_time_limit(480s)
  strokes = [
    Stroke { tool: "2", to: (37, 33), is_pressed: true },
    Stroke { tool: "1", to: (37, 25), is_pressed: false },
    Stroke { tool: "1", to: (38, 25), is_pressed: true },
    Stroke { tool: "3", to: (37, 35), is_pressed: true },
    Stroke { tool: "3", to: (59, 12), is_pressed: false },
    Stroke { tool: "3", to: (45, 17), is_pressed: true },
  ]

  by_mouse = sculpt(strokes, false)
  expect sculpt(strokes, true) == by_mouse

  // Each press did something.
  for k in 1..strokes.size {
    expect (by_mouse[k] != by_mouse[k - 1]) == strokes[k].is_pressed
  }
}

test "the keys' mark shows while the picture has the focus, and a press ends when that leaves" {
  set_time_limit(480s)
  tab = open_page()
  expect tab.count(css(".aim")) == 0
  tab.press("tab")
  tab.press("right")
  mark = tab.bounding_box(css(".aim"))
  expect (mark.x + mark.width / 2.0 - 0.51 * 560.0).abs() < 1.0

  tab.key_down("space")
  run_for(tab, 1s)
  tab.focus("Lean")
  run_for(tab, 2s)
  expect tab.count(css(".aim")) == 0 and pouch(tab) == "91%"
}
