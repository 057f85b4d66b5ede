import shading { vec2 }
import test_tabs { BrowserTab, css, open_tab, wait }
import ./framing
import ./grid { cell_at, rows }
import ./opening
import ./looking { brightness, color_at, is_blue, is_brown, is_gold, look, open_page }

with test_tabs

// The first row of a column that has snow in it.
fn surface_at(world: World, column: Int) -> F32 {
  F32(List.filled_by(rows, row => world.field.snow.has(cell_at(column, row))).find(true) else rows)
}

test "the sun is in the sky, and the snow is blue with a gold skin where the sun strikes it" {
  set_time_limit(120s)
  tab = open_page()
  look(tab)
  world = World.new(1)
  sun_at = framing.origin + world.sun().place
  expect brightness(color_at(tab, sun_at)) > 740
  expect is_blue(color_at(tab, sun_at + vec2(120, -20)))
  expect is_blue(color_at(tab, vec2(320, 150)))

  tops = List.filled_by(40, k => vec2(F32(120 + k * 10), surface_at(world, 120 + k * 10)))
  expect tops.count(top => is_gold(color_at(tab, top + 0.5))) > 20
  expect tops.count(top => is_gold(color_at(tab, top + vec2(0, 45)))) == 0
}

test "the first screen has stones on pedestals and a heap of dust, with mountains behind" {
  set_time_limit(120s)
  tab = open_page()
  look(tab)
  world = World.new(1)
  for id in 0..3 {
    pose = world.field.stones.all[id].pose else panic("The stone is in the pile.")
    expect is_brown(color_at(tab, pose.center - vec2(0, 3)))
    expect is_blue(color_at(tab, pose.center + vec2(0, 16)))
  }

  heap = vec2(F32(opening.heap_column), surface_at(world, opening.heap_column))
  expect is_brown(color_at(tab, heap - vec2(0, 2)))

  // The open sky changes smoothly from side to side, and the mountains don't.
  expect roughness(tab, -40) < 60 and roughness(tab, 54) > 150
}

fn roughness(tab: BrowserTab, y: F32) -> Int {
  shades = List.filled_by(25, k => brightness(color_at(tab, vec2(150 + F32(k) * 3.5, y))))
  List.filled_by(24, k => (shades[k + 1] - shades[k]).abs()).sum()
}

test "a browser with no GPU is told so" {
  tab = open_tab("/")
  wait(100ms)
  expect tab.is_visible("This page needs WebGPU.")
}
