import test_tabs { BrowserTab, css, open_blank_tab, open_tab, wait }
import ./grid { cell_at, rows }
import ./helpers/browsing { Screen, open_page, phone_screen, pile, pouch, run_for }
import ./helpers/looking { brightness, is_blue, is_brown, look, tap }
import ./helpers/storing { in_view }

with test_tabs

// The brightness of every sixth pixel in some rows of a phone's picture.
fn shades(tab: BrowserTab, heights: [F64]) -> List<Int> {
  heights.flat_map(
    y => List.filled_by(65, k => brightness(tab.color_at(css("canvas"), F64(k * 6), y)))
  )
}

test "a finger pans the far stone to the middle of a phone, and the sun and its ring stay put" {
  set_time_limit(480s)
  (tab, canvas) = (open_page(phone_screen, is_paused: true), css("canvas"))
  look(tab)
  sky = shades(tab, [207.0, 283.0])
  expect is_blue(tab.color_at(canvas, 195.0, 352.0))

  tab.finger_down(canvas, 330.0, 615.0)
  tab.finger_move(canvas, 62.0, 615.0)
  tab.finger_up()
  look(tab)
  expect is_brown(tab.color_at(canvas, 195.0, 352.0)) and shades(tab, [207.0, 283.0]) == sky
  expect pouch(tab) == "92%" and pile(tab) == "14" and tab.count(css(".dock small")) == 2

  tab.tap("Brush")
  tab.finger_down(canvas, 195.0, 352.0)
  tab.finger_up()
  wait(50ms)
  expect pile(tab) == "15"
}

test "the keys alone can reach the far stone and brush it, going either way" {
  set_time_limit(480s)
  tab = open_page(phone_screen, is_paused: true)

  // Each press is 2.3 columns, and the first fifty take the mark to the edge.
  (key, presses) = each(("right", 69), ("left", 210))
  tab.press("3")
  tab.press("tab")
  for _ in 0..16 { tab.press("down") }
  for _ in 0..presses { tab.press(key) }
  tab.press("space")
  wait(50ms)
  expect pile(tab) == "15"
}

test "the wheel and a trackpad pan the picture, in a storm and over the controls too" {
  set_time_limit(480s)
  tab = open_page()
  tab.click("Bring fresh snow")
  tab.click("Brush")
  tab.scroll_by(css("canvas"), 158.0, 0.0)
  tap(tab, vec2(320, 50))
  expect pile(tab) == "15"

  tab.scroll_by("Brush", 0.0, -232.0)
  tap(tab, vec2(320, 50))
  expect pile(tab) == "16"
}

// A test's tab can't turn the wheel with a key held.
test "the wheel is left for the browser to zoom while Ctrl or Command is held" {
  turn = PointerEvent { dy: 100.0, width: 400.0 }
  expect pan_for(turn) == 0.25
  expect pan_for(PointerEvent { ..turn, ctrl: true }) is none
  expect pan_for(PointerEvent { ..turn, meta: true }) is none
}

test "after a lap either way, or 200 of them, the picture is as it was" {
  set_time_limit(480s)
  tab = open_page(phone_screen, is_paused: true)
  run_for(tab, 3s)
  look(tab)
  heights = [355.0, 400.0, 440.0]
  before = shades(tab, heights)
  for laps in [1.0, -2.0, 200.0] {
    tab.scroll_by(css("canvas"), laps * 640.0 * 390.0 / 230.0, 0.0)
    look(tab)
    for k, shade in shades(tab, heights) { expect (shade - before[k]).abs() < 25 }
  }
}

test "the ice's grain moves with the field, and doesn't jump when the pan drops a lap" {
  set_time_limit(480s)
  tab = open_page(phone_screen, is_paused: true)
  run_for(tab, 3s)
  look(tab)
  before = shades(tab, [520.0])
  tab.scroll_by(css("canvas"), -6.0, 0.0)
  look(tab)
  after = shades(tab, [520.0])
  for k in 1..after.size { expect (after[k] - before[k - 1]).abs() < 6 }
}

test "in any window, the words that invite a drag lie on the foreground, clear of the controls" {
  set_time_limit(480s)
  tab = open_blank_tab()
  if each(true, false) { tab.add_touch_screen() }
  tab.visit("/")
  for width in [320, 375, 412, 500, 560, 700, 850, 945, 1900] {
    for height in [320, 417, 480, 561, 664, 721, 780, 865, 929] {
      tab.resize(width, height)
      help = tab.bounding_box(css(".pan-help", text: "Drag here to slide the field"))
      camera = framing.camera(F32(width) / F32(height))
      expect framing.is_foreground(camera, vec2(0.5, F32(help.y + 0.1) / F32(height)))
      for box in tab.bounding_boxes(css(".dock, .dock button")) {
        expect box.y > help.y + help.height - 1.0
        expect box.x >= 0.0 and box.x + box.width <= F64(width)
      }

      // This fails unless a press there reaches the picture.
      tab.point_at(css("canvas"), F64(width) / 2.0, help.y + help.height / 2.0)
    }
  }
}

test "at night the keys melt a blade's tip, and so does a finger in the smallest window" {
  set_time_limit(480s)
  (canvas, by_keys) = (css("canvas"), each(true, false))
  tab = open_page(Screen { width: 320, height: 320, has_touch: not by_keys })
  run_for(tab, 16.5s)
  before = in_view(tab).world
  expect before.day() == 1 and before.sun().height <= 0

  top = List.filled_by(rows, row => before.field.snow.has(cell_at(355, row))).find(true) else rows
  uv = framing.uv_of(framing.camera(1), vec2(355, F32(top)))
  if by_keys {
    for key in ["4", "tab"] { tab.press(key) }
    for _ in 50..grid.whole(uv.x * 100) { tab.press("right") }
    for _ in 30..grid.whole(uv.y * 100) { tab.press("down") }
    tab.press("space")
  } else {
    for tool in ["Stone", "Dust", "Brush", "Melt"] {
      box = tab.bounding_box(tool)
      tab.tap(tool)
      expect tab.attribute(tool, "aria-pressed") == "true" and min(box.width, box.height) >= 26.0
    }

    tab.finger_down(canvas, F64(uv.x) * 320.0, F64(uv.y) * 320.0)
    tab.finger_up()
  }

  wait(50ms)
  after = in_view(tab).world.field.snow
  expect not after.has(cell_at(355, top)) and after.has(cell_at(355, top + 6))
  expect after.water > before.field.snow.water and after.vapor == before.field.snow.vapor
}

test "a stone can be set down with the keyboard alone" {
  tab = open_tab("/")
  for key in ["2", "tab", "space"] { tab.press(key) }
  wait(100ms)
  expect pile(tab) == "13"
}

// A move goes to a place in hundredths of the window, with a tool and with or without a press.
data Stroke { tool: Str, to: (Int, Int), is_pressed: Bool }

// Makes the strokes by one means or the other, and returns what the dock says after each.
fn sculpt(strokes: [Stroke], by_keys: Bool) -> List<List<Text>> {
  // In this window each hundredth is a whole pixel, so the mouse can go just where the keys do.
  // Each means has a browser to itself, so that it starts from the opening field.
  tab = open_page(browser: if by_keys { "keys" } else { "mouse" })
  tab.resize(500, 300)
  tab.press("p")
  tab.press("tab")
  var x = 50, y = 30, said = List<List<Text>>()
  if not by_keys { tab.point_at(css("canvas"), F64(x * 5), F64(y * 3)) }
  for stroke in strokes {
    tab.press(stroke.tool)
    if stroke.is_pressed {
      if by_keys { tab.key_down("space") } else { tab.pointer_down() }
    }

    while (x, y) != stroke.to {
      (across, down) = ((stroke.to.0 - x).clamp(-1, 1), (stroke.to.1 - y).clamp(-1, 1))
      if across != 0 { x += across } else { y += down }
      if by_keys {
        tab.press(
          if across != 0 { ["left", "", "right"][across + 1] } else { ["up", "", "down"][down + 1] }
        )
      } else {
        tab.point_at(css("canvas"), F64(x * 5), F64(y * 3))
      }
    }

    run_for(tab, 1s)
    if stroke.is_pressed {
      if by_keys { tab.key_up("space") } else { tab.pointer_up() }
    }

    run_for(tab, 1s)
    said.push([pouch(tab), pile(tab), tab.value("Lean"), tab.value("Arch")])
  }

  tab.close()
  said
}

test "whatever the mouse does on the picture, the arrows and the space bar do too" {
  set_time_limit(480s)
  strokes = [
    Stroke { tool: "2", to: (37, 33), is_pressed: true },
    Stroke { tool: "1", to: (37, 25), is_pressed: false },
    Stroke { tool: "1", to: (38, 25), is_pressed: true },
    Stroke { tool: "3", to: (37, 35), is_pressed: true },
    Stroke { tool: "3", to: (59, 12), is_pressed: false },
    Stroke { tool: "3", to: (45, 17), is_pressed: true },
  ]

  by_mouse = sculpt(strokes, false)
  expect sculpt(strokes, true) == by_mouse

  // Each press did something.
  for k in 1..strokes.size {
    expect (by_mouse[k] != by_mouse[k - 1]) == strokes[k].is_pressed
  }
}

test "the keys' mark shows while the picture has the focus, and a press ends when that leaves" {
  set_time_limit(480s)
  tab = open_page()
  expect tab.count(css(".aim")) == 0
  tab.press("tab")
  tab.press("right")
  mark = tab.bounding_box(css(".aim"))
  expect (mark.x + mark.width / 2.0 - 0.51 * 560.0).abs() < 1.0

  tab.key_down("space")
  run_for(tab, 1s)
  tab.focus("Lean")
  run_for(tab, 2s)
  expect tab.count(css(".aim")) == 0 and pouch(tab) == "91%"
}
