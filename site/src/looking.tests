// Helpers for the tests that open the page and look at its picture.
import shading { Vec2, vec2 }
import test_tabs { BrowserTab, TestColor, css, open_blank_tab, open_tab, wait }
import ./framing
import ./saved { Sculpture }

// In a window of this height, a pixel is one cell.
const height = 310
const usual_width = 560

// A window as wide as this shows the field more than twice.
pub const great_width = 1550

// Drawing in software is slow, so it's only turned on by `look`.
pub fn open_page(width: Int = usual_width, browser: Str = "tab") -> BrowserTab {
  tab = open_blank_tab(browser: browser)
  tab.add_gpu()
  tab.resize(width, height)
  tab.visit("/")
  tab.set_gpu_drawing(false)
  wait(50ms)
  tab
}

pub fn look(tab: BrowserTab) {
  tab.set_gpu_drawing(true)
  wait(50ms)
  tab.set_gpu_drawing(false)
}

pub fn run_for(tab: BrowserTab, time: Duration) {
  tab.set_frame_rate(15)
  wait(time)
  tab.set_frame_rate(60)
}

fn pixel_of(place: Vec2, width: Int) -> Vec2 {
  window = vec2(F32(width), F32(height))
  framing.uv_of(framing.camera(window.x / window.y), place) * window
}

pub fn color_at(tab: BrowserTab, place: Vec2, width: Int = usual_width) -> TestColor {
  pixel = pixel_of(place, width)
  tab.color_at(css("canvas"), F64(pixel.x), F64(pixel.y))
}

pub fn point_at(tab: BrowserTab, place: Vec2, width: Int = usual_width) {
  pixel = pixel_of(place, width)
  tab.point_at(css("canvas"), F64(pixel.x), F64(pixel.y))
}

pub fn tap(tab: BrowserTab, place: Vec2) {
  point_at(tab, place)
  tab.pointer_down()
  tab.pointer_up()
  wait(50ms)
}

// The loop obeys a key at its next frame.
pub fn press(tab: BrowserTab, key: Str) {
  tab.press(key)
  wait(70ms)
}

pub fn click(tab: BrowserTab, target: Str) {
  tab.click(target)
  wait(70ms)
}

// With no GPU the world takes no steps, but the tools work, and such a test needs no Chromium.
pub fn open_without_gpu() -> BrowserTab {
  tab = open_tab("/")
  wait(50ms)
  tab
}

// Sets down a stone at the keys' mark.
pub fn set_down_a_stone(tab: BrowserTab) {
  tab.press("2")
  tab.press_in(css("canvas"), "space")
  wait(50ms)
}

// The name of the world that has been brought back, or nothing while one is going on.
pub fn moment(tab: BrowserTab) -> Text { tab.texts(css("header strong")).join("") }

// Whether this is the only notice.
pub fn says(tab: BrowserTab, words: Str) -> Bool {
  tab.count(css(".toast")) == 1 and tab.has_text(css(".toast"), words)
}

pub fn keep_one(tab: BrowserTab) {
  press(tab, "k")
  expect says(tab, "Kept on the shelf.")
}

// The copy that a reload would bring back.
pub fn stored(tab: BrowserTab) -> Sculpture {
  saved.read(tab.stored(:local, "world") else "") else panic("No sound world is stored.")
}

// The page saves what's in view whenever it's hidden.
pub fn in_view(tab: BrowserTab) -> Sculpture {
  tab.hide()
  tab.show()
  stored(tab)
}

pub fn reload(tab: BrowserTab) {
  tab.reload()
  wait(50ms)
}

pub fn pile(tab: BrowserTab) -> Text { tab.texts(css(".dock small"))[1] }

pub fn brightness(color: TestColor) -> Int { Int(color.r) + color.g + color.b }

// Anything from deep ice to the pale crust.
pub fn is_blue(color: TestColor) -> Bool { color.b > color.g > color.r }

pub fn is_gold(color: TestColor) -> Bool {
  color.r > 190 and color.g > 130 and Int(color.r) > Int(color.b) + 35
}

// Stone and dust.
pub fn is_brown(color: TestColor) -> Bool { color.r > color.g > color.b and color.g < 150 }
