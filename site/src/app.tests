import shading { vec2 }
import test_tabs { css, open_tab, wait }
import ./framing
import ./grid { cell_at, rows }
import ./looking { brightness, color_at, is_blue, is_gold, look, open_page }

with test_tabs

// The first row of a column that has snow in it.
fn surface_at(world: World, column: Int) -> F32 {
  F32(List.filled_by(rows, row => world.field.snow.has(cell_at(column, row))).find(true) else rows)
}

test "the sun is in the sky, and the snow is blue with a gold skin where the sun strikes it" {
  set_time_limit(120s)
  tab = open_page()
  look(tab)
  world = World.new(1)
  sun_at = framing.origin + world.sun().place
  expect brightness(color_at(tab, sun_at)) > 740
  expect is_blue(color_at(tab, sun_at + vec2(120, -20)))
  expect is_blue(color_at(tab, vec2(320, 150)))

  tops = List.filled_by(40, k => vec2(F32(120 + k * 10), surface_at(world, 120 + k * 10)))
  expect tops.count(top => is_gold(color_at(tab, top + 0.5))) > 20
  expect tops.count(top => is_gold(color_at(tab, top + vec2(0, 45)))) == 0
}

test "a browser with no GPU is told so" {
  tab = open_tab("/")
  wait(100ms)
  expect tab.is_visible("This page needs WebGPU.")
}
