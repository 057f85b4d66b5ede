import shading { vec2 }
import test_tabs { BrowserTab, css, role, wait }
import ./helpers/browsing {
  click, moment, open_page, open_without_gpu, pile, pouch, press, reload, run_for, set_down_a_stone,
}
import ./helpers/looking { brightness, color_at, is_brown, look, point_at, tap }

with test_tabs

fn ways_to_go(tab: BrowserTab) -> (Bool, Bool) {
  (tab.is_enabled("Back"), tab.is_enabled("Forward"))
}

test "Back and Forward name what they show, say how to go on, and are disabled at either end" {
  tab = open_without_gpu()
  expect ways_to_go(tab) == (false, false)
  press(tab, "z")
  expect moment(tab) == "" and tab.attribute("Pause", "aria-pressed") == "false"

  set_down_a_stone(tab)
  expect pile(tab) == "13" and ways_to_go(tab) == (true, false)
  click(tab, "Back")
  expect pile(tab) == "14" and ways_to_go(tab) == (false, true)
  expect tab.has_text(
    role(:status),
    "Day 1, the opening field. All is still. Unpause or use a tool",
  )
  expect tab.attribute("Pause", "aria-pressed") == "true" and tab.is_focused("Back")

  click(tab, "Brush")
  click(tab, "Forward")
  expect pile(tab) == "13" and moment(tab) == "Day 1, as you left it"
  expect ways_to_go(tab) == (true, false)

  click(tab, "Start over")
  expect pile(tab) == "14" and moment(tab) == "Day 1, the opening field"
  press(tab, "z")
  expect pile(tab) == "13" and moment(tab) == "Day 1, before starting over"
  press(tab, "p")
  expect moment(tab) == "" and ways_to_go(tab) == (true, false)
}

test "Z or X that's held down acts once" {
  tab = open_without_gpu()
  set_down_a_stone(tab)
  press(tab, "s")
  click(tab, "Start over")
  for (key, name) in [("z", "Day 1, before starting over"), ("x", "Day 1, as you left it")] {
    tab.key_down(key)
    for _ in 0..3 { tab.key_repeat(key) }
    tab.key_up(key)
    wait(100ms)
    expect moment(tab) == name
  }
}

test "Back ends a drag of a slider, and puts the slider back" {
  set_time_limit(480s)
  tab = open_without_gpu()
  box = tab.bounding_box("Lean")
  tab.point_at("Lean", box.width * 0.3, box.height / 2.0)
  tab.pointer_down()
  tab.point_at("Lean", box.width * 0.2, box.height / 2.0)
  wait(50ms)
  expect tab.value("Lean") != "42"
  press(tab, "z")
  tab.point_at("Lean", box.width * 0.1, box.height / 2.0)
  tab.pointer_up()
  wait(50ms)
  expect tab.value("Lean") == "42" and tab.is_enabled("Forward")

  // One that's worked by keys keeps the focus.
  tab.press_in("Lean", "left")
  wait(50ms)
  expect tab.value("Lean") == "41"
  press(tab, "z")
  expect tab.value("Lean") == "42" and tab.is_focused("Lean")
}

// The brightness of places all over the picture, from the clouds down to the pool.
fn picture_of(tab: BrowserTab) -> List<Int> {
  look(tab)
  List.filled_by(
    120,
    k => brightness(color_at(tab, vec2(200 + F32(k % 12) * 9, F32(k / 12) * 28 - 50))),
  )
}

test "a world that's brought back holds still in the picture, with its dust, flakes and clouds" {
  set_time_limit(480s)
  tab = open_page()
  tab.click("Bring fresh snow")
  run_for(tab, 2s)
  point_at(tab, vec2(245, -10))
  tab.pointer_down()
  run_for(tab, 1s)
  press(tab, "z")
  press(tab, "x")
  (still, dust_left) = (picture_of(tab), pouch(tab))
  point_at(tab, vec2(250, -10))
  run_for(tab, 2s)
  expect picture_of(tab) == still and pouch(tab) == dust_left

  press(tab, "p")
  run_for(tab, 1s)
  expect picture_of(tab) != still and pouch(tab) == dust_left
}

test "the sculpture outlasts the loss of the GPU" {
  set_time_limit(480s)
  tab = open_page()
  tab.click("Stone")
  tap(tab, vec2(246, 36))
  tab.lose_gpu(missing_for: 1s)
  run_for(tab, 3s)
  look(tab)
  expect is_brown(color_at(tab, vec2(246, 39)))
}

fn pause_and_hurry(tab: BrowserTab) -> List<Bool> {
  ["Pause", "Hurry the days"].map(label => tab.attribute(label, "aria-pressed") == "true")
}

test "Hurry outlasts Start over, so day 2 dawns in five seconds, but it doesn't outlast a reload" {
  set_time_limit(480s)
  tab = open_page()
  for label in ["Hurry the days", "Start over"] { click(tab, label) }
  expect pause_and_hurry(tab) == [true, true]
  tab.click("Pause")
  run_for(tab, 4.8s)
  expect tab.is_visible("Day 1")
  run_for(tab, 400ms)
  expect tab.is_visible("Day 2")
  reload(tab)
  expect pause_and_hurry(tab) == [true, false]
}
