import codec
import colors
import palette
import shading { vec2 }
import test_tabs { BrowserTab, TestColor, css, open_blank_tab, open_tab, role, wait }
import ./framing
import ./hand
import ./helpers/browsing { click, open_page, pouch, run_for }
import ./helpers/looking { brightness, color_at, is_gold, look, point_at }
import ./helpers/viewer { Viewer, middle_of }
import ./saved
import ./sun { SunPath }

with test_tabs

test "the hint says so when the chosen tool has run out" {
  empty = Readout { dust_left: 0, stones_left: 0 }
  expect hint(:dust, empty).contains("pouch is empty")
    and hint(:stone, empty).contains("Every stone")
  expect hint(:dust, Readout { ..empty, dust_left: 1 }).contains("Sweep dust")
  expect hint(:stone, Readout { ..empty, stones_left: 1 }).contains("set down a stone")
}

const style_sheet: [u8] = embed "../style.css"

// The channels of the color that follows these words in the style sheet.
fn styled(words: Str) -> List<u8> {
  rest = style_sheet.cut_bytes("{words} #").1 else panic("The style sheet has no such color.")
  digits = rest[..rest.find_where(c => c.to_digit(16) is none) else rest.size]
  codec.from_hex(digits) else panic("That isn't a color.")
}

// The least contrast of any of the header's words, where the picture behind has this color.
fn least_contrast(tab: BrowserTab, picture: TestColor) -> F64 {
  var behind = [picture.r, picture.g, picture.b]
  if tab.count(css("header.stormy")) == 1 {
    backing = styled("--backing:")
    for k in 0..3 {
      behind[k] += (Int(backing[k]) - behind[k]) * backing[3] / 255
    }
  }

  ground = colors.rgb(u8(behind[0]), u8(behind[1]), u8(behind[2]))
  inks = ["--pale:", "--faint:", "--gold:", ".water \{ color:"].map(styled)
  inks.map(ink => palette.contrast(colors.rgb(ink[0], ink[1], ink[2]), ground)).min() else 0.0
}

test "the hint and the counts can be read against a storm's cloud" {
  set_time_limit(480s)
  tab = open_page()
  tab.click("Bring fresh snow")
  run_for(tab, 3s)
  look(tab)
  for box in tab.bounding_boxes(css("header p, header li")) {
    cloud = tab.color_at(css("canvas"), box.x + 10.0, box.y + 8.0)
    expect least_contrast(tab, cloud) > 4.5
  }
}

test "from a storm's start to its end, the words could be read even over pure white" {
  set_time_limit(480s)
  tab = open_page()
  tab.click("Bring fresh snow")
  run_for(tab, 100ms)
  var looks = 0
  while tab.attribute("Bring fresh snow", "aria-pressed") == "true" {
    expect least_contrast(tab, TestColor { r: 255, g: 255, b: 255 }) > 4.5
    run_for(tab, 500ms)
    looks += 1
  }

  expect looks >= 28 and tab.count(css("header.stormy")) == 0
}

test "in any window, the corner's buttons are clear of the words, the foreground and the sun's ring" {
  set_time_limit(480s)
  tab = open_blank_tab()
  if each(true, false) { tab.add_touch_screen() }
  tab.visit("/")
  click(tab, "Start over")
  for width in [320, 375, 412, 500, 560, 700, 850, 1900] {
    for height in [320, 417, 480, 561, 664, 721, 780, 865, 929] {
      tab.resize(width, height)
      (window, bar) = (vec2(F32(width), F32(height)), tab.bounding_box(css(".toolbar")))
      expect bar.x >= 0.0 and bar.y >= 0.0 and bar.x + bar.width <= F64(width)
      expect tab.bounding_boxes(css(".toolbar button"))
        .all(box => min(box.width, box.height) >= 26.0)
      for box in tab.bounding_boxes(css("h1, header p, .shares, .ledger ul, .pan-help, .dock")) {
        expect not box.overlaps(bar)
      }

      // The ring is highest when the arch is narrowest, and even then it can be taken hold of.
      highest = framing.origin + SunPath { lean: 0, breadth: 0 }.noon() + vec2(0, hand.noon_radius)
      reach = framing.uv_of(framing.camera(window.x / window.y), highest) * window
      expect F64(reach.y) > bar.y + bar.height + 5.0
    }
  }
}

test "the ring in the sky and the sliders both set the sun's path" {
  set_time_limit(480s)
  tab = open_page()
  tab.click("Pause")
  path = SunPath { lean: -0.5, breadth: 0.6 }
  point_at(tab, framing.origin + sun.usual_path.noon())
  tab.pointer_down()
  point_at(tab, framing.origin + path.noon())
  tab.pointer_up()
  look(tab)
  expect (tab.value("Lean"), tab.value("Arch")) == ("-50", "60")
  expect is_gold(color_at(tab, framing.origin + path.noon() + vec2(9, 0)))
  dots = List.filled_by(8, k => framing.origin + path.sun_at(F32(30 + k) / 48 * sun.daylight).place)
  expect dots.count(dot => color_at(tab, dot).r > 130) > 5

  tab.type("Lean", "100")
  tab.type("Arch", "0")
  look(tab)
  sun_at = framing.origin + SunPath { lean: 1, breadth: 0 }.sun_at(1.0 / 6.0).place
  expect brightness(color_at(tab, sun_at)) > 740
}

test "the count shows where the snow has gone, and changes only while the sun moves" {
  set_time_limit(480s)
  tab = open_page()
  tab.click("Pause")
  counts: List<Text> = ["82% snow", "14% water", "4% vapor"]
  run_for(tab, 6s)
  expect tab.texts(css(".ledger li")) == counts and tab.is_visible("Day 1")

  tab.click("Hurry the days")
  run_for(tab, 6s)
  expect tab.texts(css(".ledger li")) != counts and tab.is_visible("Day 2")
}

test "every tooltip is shown to someone who tabs through the page" {
  tab = open_tab("/")
  var shown = Set<Text>()
  for _ in 0..17 {
    tab.press("tab")
    wait(1s)
    for tip in tab.texts(role(:tooltip)) { shown.add(tip) }
  }

  expect shown.has("A narrow arch cuts tall blades, and a broad one undercuts stones.")
  expect shown.size == tab.count(css("button, input"))
}

test "the Dust button says 1% until the last grain has been poured" {
  set_time_limit(240s)
  var viewer = Viewer.starting_over(:dust)
  viewer.point(middle_of(320, 60))
  while viewer.studio.world.field.dust.pouch > 7 { viewer.take_steps(1) }
  for (grains, figure) in [(7, "1%"), (0, "0%")] {
    expect viewer.studio.world.field.dust.pouch == grains
    tab = open_blank_tab(browser: figure)
    tab.store(:local, "world", saved.write(viewer.studio.world, 0))
    tab.visit("/")
    wait(50ms)
    expect pouch(tab) == figure
    viewer.take_steps(1)
  }
}
