// Looking at the page's picture and pointing at it. Places are in cells.
import shading { Vec2, vec2 }
import test_tabs { BrowserTab, TestColor, css, wait }
import ../framing
import ./browsing { Screen, usual_screen }

pub fn look(tab: BrowserTab) {
  tab.set_gpu_drawing(true)
  wait(50ms)
  tab.set_gpu_drawing(false)
}

fn pixel_of(place: Vec2, screen: Screen) -> Vec2 {
  window = vec2(F32(screen.width), F32(screen.height))
  framing.uv_of(framing.camera(window.x / window.y), place) * window
}

pub fn color_at(tab: BrowserTab, place: Vec2, screen: Screen = usual_screen) -> TestColor {
  pixel = pixel_of(place, screen)
  tab.color_at(css("canvas"), F64(pixel.x), F64(pixel.y))
}

pub fn point_at(tab: BrowserTab, place: Vec2, screen: Screen = usual_screen) {
  pixel = pixel_of(place, screen)
  tab.point_at(css("canvas"), F64(pixel.x), F64(pixel.y))
}

pub fn tap(tab: BrowserTab, place: Vec2) {
  point_at(tab, place)
  tab.pointer_down()
  tab.pointer_up()
  wait(50ms)
}

pub fn brightness(color: TestColor) -> Int { Int(color.r) + color.g + color.b }

// Anything from deep ice to the pale crust.
pub fn is_blue(color: TestColor) -> Bool { color.b > color.g > color.r }

pub fn is_gold(color: TestColor) -> Bool {
  color.r > 190 and color.g > 130 and Int(color.r) > Int(color.b) + 35
}

// Stone and dust.
pub fn is_brown(color: TestColor) -> Bool { color.r > color.g > color.b and color.g < 150 }
