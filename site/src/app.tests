import shading { vec2 }
import test_tabs { css, open_tab, wait }
import ./helpers/browsing { click, moment, open_page, pile, pouch, press, reload, run_for }
import ./helpers/fields { pose_of }
import ./helpers/looking { point_at, tap }
import ./helpers/storing { in_view, keep_one }

with test_tabs

test "a browser with no GPU is told so" {
  tab = open_tab("/")
  wait(100ms)
  expect tab.is_visible("This page needs WebGPU.")
}

test "the README's first sculpture can be made, kept and opened just as it says" {
  set_time_limit(480s)
  tab = open_page()
  click(tab, "Start over")
  expect tab.is_visible("82% snow") and tab.attribute("Pause", "aria-pressed") == "true"
  expect pile(tab) == "14"

  click(tab, "Stone")
  tap(tab, vec2(320, 30))
  run_for(tab, 2s)
  expect pile(tab) == "13"

  click(tab, "Dust")
  point_at(tab, vec2(140, 30))
  tab.pointer_down()
  for column in 140..200 by 10 {
    point_at(tab, vec2(F32(column), 30))
    wait(100ms)
  }

  tab.pointer_up()
  press(tab, "f")
  run_for(tab, 10.5s)
  expect tab.is_visible("Day 2")
  run_for(tab, 1s)
  press(tab, "p")
  expect tab.is_visible("Day 3") and pouch(tab) == "91%"
  keep_one(tab)

  // The next visit finds it, and the slab still stands high on its blades.
  reload(tab)
  tab.set_gpu_drawing(false)
  tab.click("Shelf")
  wait(200ms)
  click(tab, css(".shelf .open"))
  expect moment(tab) == "Day 3, from the shelf" and pile(tab) == "13"
  expect pose_of(in_view(tab).world.field, 2).center.y < 75
}
