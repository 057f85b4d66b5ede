import shading { vec2 }
import test_tabs { becomes_true, css, role, wait }
import ./helpers/browsing { moment, open_page, pile, press, run_for }
import ./helpers/looking { tap }

with test_tabs

const too_high = "A stone was stacked too high, so it went back to the pile."

test "when a storm lifts a stone off the top of a stack, the page says why and where it went" {
  set_time_limit(480s)
  tab = open_page()
  tab.click("Hurry the days")
  run_for(tab, 30s)
  tab.click("Pause")
  tab.click("Stone")
  for _ in 0..8 {
    tap(tab, vec2(320, -10))
    run_for(tab, 2s)
  }

  expect tab.is_visible("Day 6") and pile(tab) == "6" and not tab.is_visible(too_high)
  tab.click("Bring fresh snow")
  tab.set_frame_rate(15)
  expect becomes_true(14s, () => pile(tab) != "6")
  expect tab.has_text(role(:status), "A storm") and tab.has_text(css("[aria-live]"), too_high)

  // The others follow within seconds, and one notice counts them all.
  always(() => tab.count(css(".toast")) == 1, () => run_for(tab, 5s))
  returned = (pile(tab).to_int() else 0) - 6
  expect returned >= 2
  expect tab.is_visible("{returned} stones were stacked too high, so they went back to the pile.")

  // The notice goes with its world, and doesn't come back with it.
  tab.press("z")
  wait(100ms)
  expect tab.count(css(".toast")) == 0
  always(
    () => tab.count(css(".toast")) == 0,
    () => {
      while moment(tab) != "Day 6, before the storm" { press(tab, "z") }
      expect pile(tab) == "6"
      while tab.is_enabled("Forward") { press(tab, "x") }
      run_for(tab, 1s)
    },
  )

  expect pile(tab) == "{6 + returned}"
}
