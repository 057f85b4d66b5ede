// Opening the page, working its controls and reading its words.
import test_tabs { BrowserTab, css, open_blank_tab, open_tab, wait }

// A browser's window, in pixels.
pub data Screen { width: Int, height: Int, has_touch: Bool = false }

// In these two a pixel is one cell, and the wide one shows the field more than twice.
pub const usual_screen = Screen { width: 560, height: 310 }
pub const wide_screen = Screen { width: 1550, height: 310 }

pub const phone_screen = Screen { width: 390, height: 780, has_touch: true }

// Drawing in software is slow, so it's only turned on by `look`.
pub fn open_page(
  screen: Screen = usual_screen,
  is_paused: Bool = false,
  browser: Str = "tab",
) -> BrowserTab {
  tab = open_blank_tab(browser: browser)
  tab.add_gpu()
  if screen.has_touch { tab.add_touch_screen() }
  tab.resize(screen.width, screen.height)
  tab.visit("/")
  tab.set_gpu_drawing(false)
  if is_paused { tab.press("p") }
  wait(50ms)
  tab
}

// With no GPU the world takes no steps, but the tools work, and such a test needs no Chromium.
pub fn open_without_gpu() -> BrowserTab {
  tab = open_tab("/")
  wait(50ms)
  tab
}

pub fn reload(tab: BrowserTab) {
  tab.reload()
  wait(50ms)
}

pub fn run_for(tab: BrowserTab, time: Duration) {
  tab.set_frame_rate(15)
  wait(time)
  tab.set_frame_rate(60)
}

// The loop obeys a key at its next frame.
pub fn press(tab: BrowserTab, key: Str) {
  tab.press(key)
  wait(70ms)
}

pub fn click(tab: BrowserTab, target: Str) {
  tab.click(target)
  wait(70ms)
}

// Sets down a stone at the keys' mark.
pub fn set_down_a_stone(tab: BrowserTab) {
  tab.press("2")
  tab.press_in(css("canvas"), "space")
  wait(50ms)
}

// The name of the world that has been brought back, or nothing while one is going on.
pub fn moment(tab: BrowserTab) -> Text { tab.texts(css("header strong")).join("") }

// Whether this is the only notice.
pub fn says(tab: BrowserTab, words: Str) -> Bool {
  tab.count(css(".toast")) == 1 and tab.has_text(css(".toast"), words)
}

// The figures on the Dust and Stone buttons.
pub fn pouch(tab: BrowserTab) -> Text { figure_on(tab, "Dust") }

pub fn pile(tab: BrowserTab) -> Text { figure_on(tab, "Stone") }

fn figure_on(tab: BrowserTab, tool: Str) -> Text {
  tab.texts(css(".dock [aria-label={tool}] small"))[0]
}
